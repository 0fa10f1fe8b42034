p { margin-top: 4px; font-size: 0.93rem }

span { white-space: nowrap }

b { font-weight: 600 }

button { margin-top: 6px; background: var(--card-paper); box-shadow: 0 0 0 1px var(--line) }

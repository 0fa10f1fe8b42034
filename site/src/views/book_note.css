p { margin-top: 4px; font-size: 0.93rem; overflow-wrap: anywhere }

b { font-weight: 600 }

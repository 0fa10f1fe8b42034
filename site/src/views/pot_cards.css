.pots { display: grid; gap: 6px }

.pot {
  display: grid;
  grid-template-columns: 34px minmax(0, 1fr) auto;
  align-items: baseline;
  gap: 0 10px;
  width: 100%;
  padding: 7px 12px 9px;
  border: 1px solid var(--line);
  border-radius: var(--radius);
  background: var(--card-paper);
  color: var(--muted-foreground);
  font-size: 0.93rem;
  text-align: start;
  white-space: normal;
}

.pot:hover { border-color: var(--primary) }

.pot[aria-pressed="true"] { border-color: var(--primary); box-shadow: 0 0 0 1px var(--primary); background: #fff9e2 }

svg { grid-row: span 3; align-self: center; width: 34px; height: 34px; stroke: #3d3226; stroke-width: 1.8; stroke-linejoin: round }

strong { color: var(--foreground); font: 700 1.15rem var(--font-heading) }

b { color: var(--foreground); font-weight: 600; font-variant-numeric: tabular-nums }

.total, .longest { text-align: end }

.where { overflow-wrap: anywhere }

.pulls { grid-column: 2 / -1; display: flex; gap: 1px; height: 6px; margin-top: 5px; overflow: hidden; border-radius: 3px }

.pulls span { transition: flex-grow 0.3s }

p { font-size: 0.93rem }

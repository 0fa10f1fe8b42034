/* They have a strip of their own above the map, so they never hide a home on the north coast. */
.report, .hint { position: relative; grid-row: 1; place-self: center; width: fit-content; margin: 4px 8px 0 }

.report {
  display: flex;
  align-items: center;
  gap: 12px;
  padding: 3px 4px 3px 14px;
  border: 2px solid;
  border-radius: var(--radius);
  background: var(--card-paper);
  box-shadow: 0 2px 10px rgb(60 50 30 / 0.15);
  font-size: 0.93rem;
  line-height: 1.2;
  pointer-events: none;
}

.hint {
  padding: 2px 12px;
  border-radius: var(--radius);
  background: rgb(255 254 250 / 0.88);
  color: var(--muted-foreground);
  font-size: 0.9rem;
  pointer-events: none;
}

button { flex: none; pointer-events: auto }

/* A phone's map is too small to cover. */
@media (width < 48rem) {
  .report, .hint { position: static; margin: 0 6px 6px }
}

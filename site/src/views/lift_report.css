.report {
  position: absolute;
  inset: 8px 8px auto;
  display: flex;
  align-items: center;
  gap: 12px;
  width: fit-content;
  margin-inline: auto;
  padding: 5px 6px 5px 14px;
  border: 2px solid;
  border-radius: var(--radius);
  background: var(--card-paper);
  box-shadow: 0 2px 10px rgb(60 50 30 / 0.15);
  font-size: 0.93rem;
  pointer-events: none;
}

.hint {
  position: absolute;
  inset: 6px 8px auto;
  width: fit-content;
  margin-inline: auto;
  padding: 2px 12px;
  border-radius: var(--radius);
  background: rgb(255 254 250 / 0.88);
  color: var(--muted-foreground);
  font-size: 0.9rem;
  pointer-events: none;
}

button { flex: none; pointer-events: auto }

/* A phone's map is too small to cover. */
@media (width < 48rem) {
  .report, .hint { position: static; margin: 0 6px 6px }
}

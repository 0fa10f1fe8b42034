.life { display: grid; justify-items: start; gap: 8px; outline: none }

.step {
  display: grid;
  grid-template-columns: 6.2rem 4.2rem 1rem minmax(0, 1fr) 1.8rem;
  align-items: center;
  gap: 6px;
  width: 100%;
}

.step :global(:is(input, select)) { width: 100%; min-width: 0 }

/* It has the row under the year, even where the home has a row of its own. */
.step :global(#slip) { grid-area: 2 / 1 / auto / -1; margin: 0 }

.step span { padding-left: 12px }

@media (width < 30rem) {
  .step { grid-template-columns: 6.2rem minmax(0, 1fr) 1.8rem }
  .step :global(select:not(:first-child)) { grid-column: 1 / 3 }
}

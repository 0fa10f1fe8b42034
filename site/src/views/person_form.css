.life { display: grid; justify-items: start; gap: 8px; outline: none }

.step {
  display: grid;
  grid-template-columns: 6.2rem 4.2rem 1rem minmax(0, 1fr) 1.8rem;
  align-items: center;
  gap: 6px;
  width: 100%;
}

.step :is(input, select) { width: 100%; min-width: 0 }

.step span { padding-left: 12px }

@media (width < 30rem) {
  .step { grid-template-columns: 6.2rem minmax(0, 1fr) 1.8rem }
  .step select:nth-child(n + 3) { grid-column: 1 / 3 }
}

.host { display: flex; gap: 12px; padding: 10px 14px; border-radius: var(--radius); background: #e4f1df; color: #1d4d31 }

.host > :global(svg) { flex: none; width: 26px; height: 26px; margin: 6px 4px 0 2px; fill: #2f9e63 }

h2 { font: 700 1.3rem var(--font-heading); color: inherit }

p { font-size: 0.93rem }

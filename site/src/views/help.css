.help { width: min(42rem, 100vw - 2rem); max-width: none }

header { display: flex; align-items: center; justify-content: space-between }

ul { display: grid; gap: 4px; margin: 8px 0 14px; padding-left: 1.2em }

.help :global(dl.shortcuts) { display: block; columns: 2 14rem; column-gap: 32px }

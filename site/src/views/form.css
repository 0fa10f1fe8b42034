.pair { display: grid; grid-template-columns: 1fr 1fr; align-items: start; gap: 12px }

.pair :global(:is(select, input)) { width: 100%; min-width: 0 }

.problem { color: var(--destructive) }

.problem:empty { display: none }

#slip { margin-top: 6px }

/* A field that's scrolled to brings its note into view too. */
[aria-invalid="true"] { scroll-margin-bottom: 5rem }

.remove { margin-right: auto }

fieldset { min-width: 0; outline: none }

.marks { display: grid; grid-template-columns: repeat(auto-fill, minmax(7.5rem, 1fr)); gap: 8px 12px }

.marks span { min-width: 0; overflow-wrap: anywhere }

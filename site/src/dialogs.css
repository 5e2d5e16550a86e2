.sheet-of-notes { width: min(36rem, 100% - 1.5rem); max-width: none; background: var(--paper) }
.sheet-of-notes::backdrop { background: #14301a70; backdrop-filter: none }
h2 { font-size: 1.5rem }

ul { display: grid; gap: 0.6rem; margin: 1rem 0; padding: 0; list-style: none }
li { display: grid; grid-template-columns: auto 1fr auto; gap: 0 0.6rem; align-items: center; margin: 0 }
li p { grid-column: 2 / -1; margin: 0; color: #4b4a3e; font-size: 0.875rem; line-height: 1.35 }
.keys { display: flex; gap: 0.25rem }
.settings { --gap: 1.5rem }

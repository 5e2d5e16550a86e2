p { margin: 0 }
.scores { --row-background: var(--paper); margin: 0; padding: 0 0.75rem; border-radius: 6px; background: var(--paper); box-shadow: 0 1px 3px #0003 }
.swatch { display: inline-block; width: 0.8em; height: 0.8em; margin-right: 0.5em; border-radius: 3px; background: var(--kit) }

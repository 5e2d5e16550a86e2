button { cursor: pointer; font-size: max(11px, 15 * var(--unit)); color: var(--ink) }

.lane {
  position: relative;
  display: block;
  width: calc(424 * var(--unit));
  height: calc(76 * var(--unit));
  padding: 0;
  border-radius: 8px;
}

.lane:hover { background: #ffffff24 }

.sign {
  position: absolute;
  left: 0;
  top: calc(70 * var(--unit));
  display: flex;
  overflow: hidden;
  border-radius: 5px;
  background: var(--paper);
  font-weight: 600;
  line-height: 1.45;
  white-space: nowrap;
}

.sign > * { padding: 0 0.5em }
.sign b { background: var(--ink); color: #fff }
[aria-pressed="true"] .sign b { background: var(--marker); color: var(--ink) }
.tight .room { background: var(--alarm); color: #fff }

.tile {
  display: grid;
  gap: 0.15em;
  justify-items: center;
  width: 8.6em;
  padding: 0.5em 0.2em;
  border: 2px solid transparent;
  border-radius: 10px;
  background: var(--paper);
  box-shadow: 0 2px 0 #0003;
  line-height: 1.2;
  text-align: center;
}

.tile small { display: flex; gap: 0.5em; align-items: center; font-size: 0.88em; color: inherit }
.cards { width: 10em }
.staffed, .cards[aria-disabled="true"] { background: #dcebc9; box-shadow: none; opacity: 1 }
.desk[aria-pressed="true"] { border-color: var(--ink); background: var(--paper) }

.urgent {
  border-color: var(--ink);
  background: var(--marker);
  animation: beckon 0.5s infinite alternate;
}

@keyframes beckon { to { box-shadow: 0 0 0 7px #ffd83d90 } }

@container (width < 54rem) {
  .desk { width: calc(140 * var(--unit)) }
  .desk small { display: none }
}

@container (width < 50rem) {
  .cards small { font-size: 1em }
  .sign > * { padding: 0 0.25em }
}

@media (orientation: portrait) and (max-width: 50rem) {
  .lane { width: calc(108 * var(--across-unit)); height: calc(424 * var(--unit)) }
  .sign { top: 0; left: min(84 * var(--across-unit), 115 * var(--across-unit) - 1.6em); flex-direction: column; text-align: center }
  .room { writing-mode: vertical-rl; padding: 0.4em 0 }
  .desk { width: calc(110 * var(--across-unit)); min-height: calc(110 * var(--unit)); padding: 0.1em 0; align-content: center }
  .cards { width: calc(170 * var(--across-unit)); min-height: 4.4em; align-content: center; translate: -12% -12% }
}

/* High contrast drops the colors above, and Stet's look would fill the open lane over its runners.
   The picture draws a frame round it instead. */
@media (forced-colors: active) {
  .lane { forced-color-adjust: auto; border: 0; background: none }
  .sign b, .tight .room, .urgent { forced-color-adjust: none; background: CanvasText; color: Canvas }
  .sign b, .tight .room { outline: 1px solid Canvas }
  .urgent { border-color: Canvas }

  [aria-pressed="true"] .sign b, .desk[aria-pressed="true"] {
    background: linear-gradient(Highlight 0 0), Canvas;
    color: HighlightText;
  }

  .tile :global(kbd) { border-color: currentColor; color: inherit }
}

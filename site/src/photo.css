.print { display: block; width: 100%; border-radius: 3px }
.track { fill: #b9ab8a }
.beyond { fill: #4a4a44 }
.grid { stroke: #fff; stroke-opacity: 0.25 }
.line { stroke: #ff2a1a; stroke-width: 2 }
.blur { stroke: #fff; stroke-opacity: 0.6; stroke-width: 2; stroke-linecap: round }
text { fill: #e8e2d0; font-size: 12px; font-weight: 700; letter-spacing: 1px; text-anchor: middle }

.call {
  position: absolute;
  left: 1cqmax;
  bottom: 1cqmax;
  display: grid;
  grid-template-columns: 2.1fr 1fr;
  gap: 0.3em 0.5em;
  width: max(12.5rem, 31cqmax);
  padding: 0.55em 0.55em 0.4em;
  border-radius: 6px;
  background: #fff;
  box-shadow: 0 6px 18px #0007;
  font-size: max(11px, 1.2cqmax);
  rotate: -1.5deg;
  animation: develop 0.35s;
}

/* It lies on the print, past the line, so that nothing moves under a finger when it appears. */
.call > .print, .more { grid-area: 1 / 1 }

.more {
  place-self: start end;
  width: min-content;
  margin: 0.3em;
  padding: 0 0.3em;
  border-radius: 4px;
  background: var(--paper);
  line-height: 1.2;
  text-align: center;
}

.choices { display: grid; grid-template-rows: 1fr auto 1fr; gap: 0.3em; text-align: center; line-height: 1.15 }

button {
  display: flex;
  gap: 0.4em;
  align-items: center;
  justify-content: center;
  border: 2px solid var(--ink);
  border-radius: 8px;
  background: var(--marker);
  font-size: 1.6em;
  font-weight: 800;
  cursor: pointer;
}

button:hover { background: #ffe680 }
button[aria-disabled="true"] { border: 2px dashed #8c8a80; background: #ecebe6; color: #66645a; opacity: 1; cursor: default }
.fuse { grid-column: 1 / -1; height: 5px; border-radius: 3px; background: var(--alarm); transition: width 250ms linear }

@keyframes develop { from { translate: 0 30%; opacity: 0 } }

/* On a small ground it just fills the grass beside the funnel, so it can't tilt or slide. */
@container (width < 50rem) {
  .call { gap: 3px; padding: 3px; box-shadow: 0 2px 6px #0007; rotate: none; animation-name: fade }
  button { gap: 0.2em; padding: 0; line-height: 1 }
}

@keyframes fade { from { opacity: 0 } }

@container (width < 50rem) and (orientation: landscape) {
  .call { inset: 64.5cqh auto 2px 2px; grid-template: minmax(0, 1fr) auto / minmax(0, 1fr) auto; width: calc(52cqh + 6em) }
  .call > .print { height: 100% }
  .more { margin: 2px; padding: 0 2px }
}

/* Upright, that's a narrow strip, and the print is cropped to its two runners. */
@media (orientation: portrait) and (max-width: 50rem) {
  .call {
    inset: 3px 3px auto 64cqw;
    grid-template: auto 19cqw 19cqw auto / 1.8fr 1fr;
    width: auto;
    font-size: max(11px, 3.2cqw);
    text-align: center;
  }

  .choices { display: contents }
  .choices b { grid-area: 1 / 1 / auto / -1 }
  .call > .print { grid-area: 2 / 1 / span 2; height: 100% }
  .call .legend { display: none }
  button { flex-direction: column; grid-column: 2 }
  .fuse { grid-row: 4 }
  .more { grid-area: 5 / 1 / auto / -1; justify-self: stretch; width: auto; margin: 0; padding: 0 }
}

@media (forced-colors: active) {
  .fuse { background: CanvasText }
}

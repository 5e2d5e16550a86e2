.print { display: block; width: 100%; border-radius: 3px }
.track { fill: #b9ab8a }
.beyond { fill: #4a4a44 }
.grid { stroke: #fff; stroke-opacity: 0.25 }
.line { stroke: #ff2a1a; stroke-width: 2 }
.blur { stroke: #fff; stroke-opacity: 0.6; stroke-width: 2; stroke-linecap: round }
text { fill: #e8e2d0; font-size: 12px; font-weight: 700; letter-spacing: 1px; text-anchor: middle }

.call {
  position: absolute;
  left: 1cqmax;
  bottom: 1cqmax;
  display: grid;
  grid-template-columns: 2.1fr 1fr;
  gap: 0.3em 0.5em;
  width: max(12.5rem, 31cqmax);
  padding: 0.55em 0.55em 0.4em;
  border-radius: 6px;
  background: #fff;
  box-shadow: 0 6px 18px #0007;
  font-size: max(11px, 1.2cqmax);
  rotate: -1.5deg;
  animation: develop 0.35s;
}

/* It lies on the print, past the line, so that nothing moves under a finger when it appears. */
.call > .print, .more { grid-area: 1 / 1 }

.more {
  place-self: start end;
  width: 4.4em;
  margin: 0.3em;
  border-radius: 4px;
  background: var(--paper);
  line-height: 1.2;
  text-align: center;
}

.choices { display: grid; grid-template-rows: 1fr auto 1fr; gap: 0.3em; text-align: center; line-height: 1.15 }

button {
  display: flex;
  gap: 0.4em;
  align-items: center;
  justify-content: center;
  border: 2px solid var(--ink);
  border-radius: 8px;
  background: var(--marker);
  font-size: 1.6em;
  font-weight: 800;
  cursor: pointer;
}

button:hover { background: #ffe680 }
button[aria-disabled="true"] { border: 2px dashed #8c8a80; background: #ecebe6; color: #66645a; opacity: 1; cursor: default }
.fuse { grid-column: 1 / -1; height: 5px; border-radius: 3px; background: var(--alarm); transition: width 250ms linear }

@keyframes develop { from { translate: 0 30%; opacity: 0 } }

@media (orientation: portrait) and (max-width: 50rem) {
  .call { inset: 1cqmax 3cqmin auto; width: auto; grid-template-columns: 1.25fr 1fr }
}

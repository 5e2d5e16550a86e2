.replay-bar, .timeline, .steps, .exits { display: flex; gap: 0.4rem; align-items: center }
.replay-bar { --control: 2.4rem; column-gap: 1rem }
.timeline { flex: 1; min-width: 0 }

b { flex: none; min-width: 3.9em; font-variant-numeric: tabular-nums; white-space: nowrap }

button { min-width: 0; height: var(--control); min-height: 0; padding: 0 0.8em; font-size: 0.875rem; white-space: nowrap; touch-action: manipulation }
.steps button { flex-shrink: 1; width: 2.4rem; padding: 0 }

.slider { --thumb: 16px; position: relative; flex: 1; min-width: 0 }

/* The thumb has a width of its own, so that it stops exactly on a mark in any browser. */
input { position: relative; display: block; width: 100%; height: var(--control); min-height: 0; margin: 0; padding: 0; background: none; appearance: none; cursor: pointer }
input::-webkit-slider-runnable-track { height: 6px; border-radius: 3px; background: #8f8568 }
input::-moz-range-track { height: 6px; border-radius: 3px; background: #8f8568 }
input::-webkit-slider-thumb { width: var(--thumb); height: var(--thumb); margin-top: -5px; border: 0; border-radius: 50%; background: var(--primary); appearance: none }
input::-moz-range-thumb { width: var(--thumb); height: var(--thumb); border: 0; border-radius: 50%; background: var(--primary) }

.mark {
  position: absolute;
  top: 50%;
  left: calc(var(--thumb) / 2 + var(--share) * (100% - var(--thumb)));
  width: 3px;
  height: 22px;
  border-radius: 2px;
  background: var(--alarm);
  translate: -50% -50%;
}

/* Upright, the slider has a row to itself. */
@media (orientation: portrait) and (max-width: 50rem) {
  .replay-bar { display: grid; grid-template-columns: minmax(0, 1fr) auto; gap: 0 0.4rem }
  .timeline { grid-column: 1 / -1 }
}

@media (orientation: portrait) and (height < 44rem) {
  .replay-bar { --control: 1.8rem }
}

/* On a phone that's on its side, race_screen.css has a place for each part. */
@media (orientation: landscape) and (max-height: 28rem) {
  .replay-bar { --control: 2.1rem; display: contents }
  .timeline { grid-area: timeline }
  .steps { grid-area: steps; gap: 2px }
  .exits { display: grid; grid-area: exits }
  .exits button { padding: 0 }
}

/* High contrast drops any background that isn't one of its own colors. */
@media (forced-colors: active) {
  input::-webkit-slider-runnable-track { background: CanvasText }
  input::-moz-range-track { background: CanvasText }
  input::-webkit-slider-thumb { border: 2px solid CanvasText; background: Highlight }
  input::-moz-range-thumb { box-sizing: border-box; border: 2px solid CanvasText; background: Highlight }
  .mark { background: CanvasText }
}

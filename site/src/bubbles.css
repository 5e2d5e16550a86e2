/* A lane's three berths fill the room between the signs and the desks. That takes more than their
   spots do, so each is `--shift` units along from the spot that it's pinned to. The bubble's color
   drains away as its time runs out. */
.bubble {
  --tint: #a5dcff;
  --length: 130;
  --shift: calc(32 - 30 * var(--berth));
  position: relative;
  display: flex;
  gap: 0.3em;
  align-items: center;
  justify-content: center;
  width: calc(var(--length) * var(--unit));
  min-height: 2.7em;
  padding: 0;
  border: 2px solid var(--ink);
  border-radius: 12px;
  background: linear-gradient(to right, var(--tint) var(--left), #fff 0);
  color: var(--ink);
  font-size: max(11px, 16 * var(--unit));
  font-weight: 700;
  line-height: 1.15;
  text-align: center;
  white-space: normal;
  cursor: pointer;
  translate: calc(var(--shift) * var(--unit)) calc(-78 * var(--unit));
  animation: pop 0.2s;
}

.chat { --tint: #ffb3cf }
.chat .words { width: min-content }
.attended { background: #dcebc9; cursor: default }

/* This is its tail, which gets as near to the runner as the bubble allows. */
.bubble::after {
  --tail: 7px;
  content: "";
  position: absolute;
  top: 100%;
  left: max(4px, 50% + (var(--to-runner) - var(--shift)) * var(--unit) - var(--tail));
  border: var(--tail) solid transparent;
  border-top-color: var(--ink);
}

/* This heightens the target, since a near miss would land on a lane and swing the rope. It's no
   wider, or it would take clicks from whatever is beside the bubble. */
.bubble::before { content: ""; position: absolute; inset: -10px 0 -22px }

@keyframes pop { from { scale: 0.4 } }

/* On a small ground the signs leave less room. */
@container (width < 50rem) {
  .bubble {
    --length: 124;
    --shift: calc(32 - 22 * var(--berth));
    border-width: 1px;
    border-radius: 8px;
    font-size: max(11px, 19 * var(--unit));
    letter-spacing: -0.02em;
    translate: calc(var(--shift) * var(--unit)) calc(-88 * var(--unit));
    animation: none;
  }

  .bubble::before { inset: -5px 0 -14px }
  .bubble::after { --tail: 5px }
  .key { display: none }
}

/* Upright, it lies in its own lane, ahead of the runner, and its tail reaches back to them,
   under any bubble that's there. */
@media (orientation: portrait) and (max-width: 50rem) {
  .bubble { width: calc(115 * var(--across-unit)); translate: 0 calc(50% + 18 * var(--unit)) }
  .bubble::before { inset: calc(-18 * var(--unit)) 0 calc(-8 * var(--unit)) }

  .bubble::after {
    inset: auto auto 100% calc(50% - 5px);
    border-top-width: calc(5px - var(--to-runner) * var(--unit));
    border-bottom: 0;
    scale: 1 -1;
    pointer-events: none;
  }
}

/* With high contrast, its time drains from a bar along its foot. */
@media (forced-colors: active) {
  .bubble {
    --ink: CanvasText;
    forced-color-adjust: none;
    background: linear-gradient(Highlight 0 0) 0 100% / var(--left) 0.25em no-repeat, Canvas;
  }

  .attended { background: Canvas }
  .key { forced-color-adjust: auto }
}

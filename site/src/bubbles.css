/* The bubble's color drains away as its time runs out. */
.bubble {
  --tint: #a5dcff;
  position: relative;
  display: flex;
  gap: 0.4em;
  align-items: center;
  padding: 0.35em 0.6em;
  border: 2px solid var(--ink);
  border-radius: 12px;
  background: linear-gradient(to right, var(--tint) var(--left), #fff 0);
  color: var(--ink);
  font-size: max(12px, 16 * var(--unit));
  font-weight: 700;
  white-space: nowrap;
  cursor: pointer;
  translate: 0 calc(-76 * var(--unit));
  animation: pop 0.2s;
}

.chat { --tint: #ffb3cf; translate: calc(-26 * var(--unit)) calc(-76 * var(--unit)) }
.attended { background: #dcebc9; cursor: default }

/* This is its tail. */
.bubble::after {
  content: "";
  position: absolute;
  top: 100%;
  left: calc(50% - 7px);
  border: 7px solid transparent;
  border-top-color: var(--ink);
}

/* This widens the target, since a near miss would land on a lane and swing the rope. */
.bubble::before { content: ""; position: absolute; inset: -10px -10px -22px }

@keyframes pop { from { scale: 0.4 } }

/* On a small ground it takes two short lines, and keeps clear of signs, desks and other bubbles. */
@container (width < 50rem) {
  .bubble {
    justify-content: center;
    width: calc(136 * var(--unit));
    min-height: 2.7em;
    padding: 0;
    border-width: 1px;
    border-radius: 8px;
    font-size: max(11px, 19 * var(--unit));
    line-height: 1.15;
    text-align: center;
    white-space: normal;
    translate: calc(min(44 + var(--nudge), var(--to-desk)) * var(--unit)) calc(-88 * var(--unit));
    animation: none;
  }

  .bubble::before { inset: -5px -2px -14px }
  .bubble::after { left: calc(18% - 5px); border-width: 5px }
  .key { display: none }
}

/* Upright, it lies in its own lane, just ahead of the runner. */
@media (orientation: portrait) and (max-width: 50rem) {
  .bubble { width: calc(115 * var(--across-unit)); translate: 0 calc(50% + (18 + var(--nudge)) * var(--unit)) }
  .bubble::before { inset: -10px 0 -6px }
  .bubble::after { inset: auto auto 100% calc(50% - 5px); scale: 1 -1 }
}

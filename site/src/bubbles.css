/* The bubble's color drains away as its time runs out. */
.bubble {
  --tint: #a5dcff;
  position: relative;
  display: flex;
  gap: 0.4em;
  align-items: center;
  padding: 0.35em 0.6em;
  border: 2px solid var(--ink);
  border-radius: 12px;
  background: linear-gradient(to right, var(--tint) var(--left), #fff 0);
  color: var(--ink);
  font-size: max(12px, 16 * var(--unit));
  font-weight: 700;
  white-space: nowrap;
  cursor: pointer;
  animation: pop 0.2s;
}

.chat { --tint: #ffb3cf }
.attended { background: #dcebc9; cursor: default }

/* This is its tail. */
.bubble::after {
  content: "";
  position: absolute;
  top: 100%;
  left: calc(50% - 7px);
  border: 7px solid transparent;
  border-top-color: var(--ink);
}

/* This widens the target, since a near miss would land on a lane and swing the rope. */
.bubble::before { content: ""; position: absolute; inset: -10px -10px -22px }

@keyframes pop { from { scale: 0.4 } }

@media (orientation: portrait) and (max-width: 50rem) {
  .bubble { translate: calc(76 * var(--unit)) calc(-84 * var(--unit)) }
  .chat { translate: calc(76 * var(--unit)) calc(-110 * var(--unit)) }
}

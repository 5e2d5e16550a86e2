.picture {
  position: relative;
  aspect-ratio: 2;
  container-type: size;
  overflow: hidden;
  border-radius: 14px;
  box-shadow: 0 2px 0 #4e7d36, 0 10px 28px #23301f30;
  user-select: none;
  touch-action: manipulation;
}

svg { position: absolute; inset: 0; width: 100cqw; height: 100cqh }

/* One `--unit` is one of the drawing's units, so that controls can grow with it. */
.pin {
  --unit: calc(100cqmax / 1200);
  position: absolute;
  left: var(--along);
  top: var(--across);
  translate: -50% -50%;
  pointer-events: none;
}

.pin > :global(*) { pointer-events: auto }

.way { fill: none; stroke: #cdb98a; stroke-width: 38; opacity: 0.8 }
.rope { fill: none; stroke: #a8321b; stroke-width: 6; stroke-linecap: round }
.twist { stroke: #ffb35c; stroke-width: 4; stroke-dasharray: 3 7 }
.blockage { fill: var(--alarm); opacity: 0.45 }
.clipboard { fill: #fffdf5; stroke: #7a5230; stroke-width: 2.5 }
.writing { stroke: #66707a; stroke-width: 1.4 }
.question circle { fill: var(--ink) }
.question text { fill: #fff; font-size: 14px; font-weight: 800; text-anchor: middle }
.flash { fill: #fff; opacity: 0; animation: flash 0.4s }

@keyframes flash { from { opacity: 0.8 } }

.open-lane { display: none; fill: none }

@media (forced-colors: active) {
  .open-lane { display: inline; stroke: Canvas; stroke-width: 14 }
  .open-lane :last-child { stroke: Highlight; stroke-width: 8 }
}

/* style.css says how a race is turned to fit a tall screen. */
@media (orientation: portrait) and (max-width: 50rem) {
  :global(.race) .picture {
    justify-self: center;
    width: min(100%, max(18rem, (100svh - var(--bars) - var(--replay-bar)) / 2 * var(--stretch)));
    aspect-ratio: var(--stretch) / 2;
  }

  :global(.race) svg {
    width: 100cqh;
    max-width: none;
    height: 50cqh;
    transform: matrix(0, 1, var(--stretch), 0, 0, 0);
    transform-origin: 0 0;
  }

  :global(.race) .question { transform: translate(-27px, -30px) }
  .pin { --across-unit: calc(100cqw / 600); left: var(--across); top: var(--along) }
}

@media (orientation: landscape) and (max-height: 28rem) {
  :global(.race) .picture { justify-self: center; width: min(100%, max(35rem, (100svh - var(--bars)) * 2)) }
}

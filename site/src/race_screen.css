/* The picture is twice as wide as it's high, and has to fit the window along with the bars. */
.race {
  --bars: 8rem;
  --replay-bar: 0rem;
  display: grid;
  gap: 0.6rem;
  width: min(100%, max(35rem, (100dvh - var(--bars) - var(--replay-bar)) * 2), 96rem);
  margin: 0 auto;
}

/* A taller window has room for the sheets as well. */
@media (min-height: 44rem) {
  .race { --bars: 12.5rem }
}

header { display: flex; gap: 1.5rem; align-items: center }
h1 { margin: 0; font-size: 1.4rem; white-space: nowrap }

dl { display: flex; gap: 1.25rem; margin: 0 }
dt, .forecast span { color: var(--muted-foreground); font-size: 0.75rem; white-space: nowrap }
dd { margin: 0; font-size: 1.1rem; font-weight: 700; font-variant-numeric: tabular-nums }
.bad dd { color: var(--alarm) }

.coaching {
  display: flex;
  gap: 0.6rem;
  align-items: center;
  margin: 0;
  padding: 0.35rem 0.8rem;
  border-radius: 8px;
  background: #e9e0c4;
  font-size: 1rem;
}

.pressing { background: #1f4a31; color: #fff; font-weight: 600 }

.forecast { display: grid; flex: 1; min-width: 0 }

.forecast svg {
  width: 100%;
  height: 1.5rem;
  border-right: 4px solid var(--alarm);
  border-radius: 5px 0 0 5px;
  background: #e3d8b8;
}

.forecast g { transition: translate 250ms linear }
.forecast path { stroke: #1f5c3a; stroke-width: 3; vector-effect: non-scaling-stroke }

/* It's only there to switch off the race's controls, which still look as they did. */
fieldset { display: contents }
fieldset:disabled :global(button) { opacity: 1; pointer-events: none }

.stamp {
  position: absolute;
  top: 0;
  left: 0;
  padding: 0.2em 0.8em;
  border-radius: 0 0 10px;
  background: var(--replay);
  color: #fff;
  font-size: max(13px, 1.7cqmax);
}

.practice { background: var(--practice) }
.replay { --replay-bar: 3rem }
.replay > :global(.picture) { outline: 3px solid var(--replay) }

/* After a jump, nothing is still sliding or fading into place. */
.still :global(*) { animation-duration: 0s !important; transition: none !important }

@media (max-width: 50rem), (max-height: 32rem) {
  .race { grid-template-columns: minmax(0, 1fr); gap: 0.35rem }
  header { gap: 0.7rem; height: 2.4rem }
  header button { width: 2.4rem; min-width: 0; height: 2.4rem; min-height: 0 }
  h1 { position: absolute; clip-path: inset(50%) }
  dl { gap: 0.7rem }
  dd { font-size: 0.95rem }
  dt, .forecast span { font-size: 0.68rem }
  .coaching { height: 2.4rem; padding-block: 0; font-size: 0.82rem; line-height: 1.15 }
}

@media (orientation: portrait) and (max-width: 50rem) {
  .race { --bars: 6.25rem; width: min(100%, 40rem) }
  .replay { --replay-bar: 5.2rem }
}

@media (orientation: portrait) and (height < 44rem) {
  .replay { --replay-bar: 3.125rem }
  .replay header, .replay .coaching { height: 2.1rem }
}

/* On a phone that's on its side, the advice and the header share one row. */
@media (orientation: landscape) and (max-height: 28rem) {
  .race {
    --bars: 3.125rem;
    grid-template-columns: repeat(2, minmax(0, 1fr));
    gap: 0.25rem 0.7rem;
    width: min(100%, max(40rem, (100svh - var(--bars)) * 2));
  }

  .race > :global(:not(header, p)) { grid-column: 1 / -1 }
  .coaching { order: -1 }

  /* A replay's slider takes the header's place, and the rest goes down the side of the ground. */
  .replay {
    grid-template:
      "advice timeline timeline" auto
      "ground ground   steps" auto
      "ground ground   exits" auto
      "ground ground   header" 1fr
      / minmax(0, 1.1fr) minmax(0, 1fr) 5.2rem;
    column-gap: 0.45rem;
    width: min(100%, max(35rem, (100svh - var(--bars)) * 2) + 5.65rem);
  }

  .replay .coaching { grid-area: advice }
  .race.replay > :global(.picture) { grid-area: ground }
  .replay header { display: grid; grid-area: header; align-content: end; gap: 0.25rem; height: auto }
  .replay h1 { left: 0 }
  .replay dl { display: grid; gap: 0.1rem; line-height: 1.2 }
}

@media (forced-colors: active) {
  .pressing { outline: 2px solid; outline-offset: -2px }
}

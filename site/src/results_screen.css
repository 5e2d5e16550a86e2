.results {
  display: grid;
  grid-template-columns: minmax(0, 1.75fr) minmax(0, 1fr);
  grid-template-rows: auto auto auto 1fr;
  gap: 1.1rem 1.75rem;
  align-items: start;
  max-width: 72rem;
  margin: 0.75rem auto 0;
}

header, .totals { grid-column: 1 / -1 }
header { display: flex; flex-wrap: wrap; gap: 0.75rem; align-items: end; justify-content: space-between }
hgroup p { margin: 0; color: var(--muted-foreground) }
h1 { display: flex; flex-wrap: wrap; gap: 0 0.5em; align-items: center; margin: 0; font-size: 2rem; outline: none }

.practice {
  display: flex;
  flex-wrap: wrap;
  gap: 0.4rem 1.25rem;
  align-items: center;
  width: 100%;
  padding: 0.5rem 0.75rem 0.5rem 1.25rem;
  border-radius: 8px;
  background: #ebdff3;
}

.practice b { color: var(--practice); font-size: 1.1rem }
.practice p { display: flex; flex: auto; gap: 0.5em; align-items: center; margin: 0; font-size: 1rem }

.totals {
  display: grid;
  grid-template-columns: repeat(auto-fit, minmax(8rem, 1fr));
  gap: 0.5rem 1rem;
  margin: 0;
  padding: 0.8rem 1.25rem;
  border-radius: 8px;
  background: #1f4a31;
  color: #fff;
}

dt { color: #cfe3cf; font-size: 0.85rem }
dd { margin: 0; font-size: 1.6rem; font-weight: 700; line-height: 1.2 }
.bad dd { color: #ffb199 }

aside { display: grid; grid-template-columns: minmax(0, 1fr); gap: 1.5rem }
section { display: grid; grid-template-columns: minmax(0, 1fr); gap: 0.5rem }
h2 { margin: 0; font-size: 1.15rem }
.notes { display: grid; gap: 0.35rem; margin: 0; padding: 0; list-style: none }
.notes:empty { display: none }
.notes li { margin: 0 }

.notes button {
  display: flex;
  gap: 0.6rem;
  align-items: start;
  justify-content: start;
  width: 100%;
  padding: 0.4rem 0.6rem;
  border-radius: 6px;
  background: var(--paper);
  box-shadow: 0 1px 3px #0003;
  text-align: left;
  cursor: pointer;
}

.notes button:hover { background: #fff5cf }
.notes b { display: flex; flex: none; gap: 0.3em; align-items: center; color: var(--replay); font-variant-numeric: tabular-nums }

.album { display: grid; grid-template-columns: repeat(auto-fill, minmax(10rem, 1fr)); gap: 0.75rem }
figure { margin: 0; padding: 0.4rem; background: #fff; box-shadow: 0 1px 3px #0003 }
figcaption { padding-top: 0.3rem; color: inherit; font-size: 0.85rem; text-align: center }

/* The notes come before the two lists, and stand beside them when there's room. */
@media (width > 56rem) {
  .results > :global(.comparison) { grid-area: 3 / 1 / span 2 }
  .debrief { margin-bottom: 0.4rem }
}

@media (max-width: 56rem) {
  .results { grid-template-columns: minmax(0, 1fr) }
  h1 { font-size: 1.5rem }
}

.comparison {
  --row-height: 1.75rem;
  display: grid;
  grid-template-columns: minmax(0, 1.15fr) minmax(3rem, 0.5fr) minmax(0, 1fr);
  align-items: start;
  padding: 1rem 1.1rem 0.25rem;
  border-radius: 8px;
  background: var(--paper);
  box-shadow: 0 1px 3px #0003;
}

h2 { margin: 0 0 0.5rem; font-size: 1.15rem }
.true-heading { grid-column: 3 }
h3 { margin: 0; color: var(--alarm); font-size: 0.85rem; line-height: var(--row-height) }
ol, ul { margin: 0; padding: 0; list-style: none }

li {
  display: flex;
  gap: 0.45rem;
  align-items: center;
  height: var(--row-height);
  margin: 0;
  padding-right: 0.35rem;
  border-top: 1px solid #ece5d0;
  font-size: 0.9rem;
  font-variant-numeric: tabular-nums;
  white-space: nowrap;
}

.place { flex: none; width: 1.5rem; color: var(--muted-foreground); text-align: right }
.name { flex: 1; overflow: hidden; text-overflow: ellipsis }
small { color: var(--muted-foreground); font-size: 0.75rem }

.bib {
  flex: none;
  width: 1.8rem;
  border-radius: 4px;
  background: var(--kit);
  color: #fff;
  font-size: 0.8rem;
  font-weight: 700;
  text-align: center;
}

.card-tag { padding: 0 0.35rem; border-radius: 3px; background: var(--marker); color: var(--ink); font-weight: 700 }
.fault { color: var(--alarm); font-weight: 700 }
li.wrong { background: #fbe4dc }
li.traced { background: #dbe8fb }

svg { width: 100%; height: calc(var(--rows) * var(--row-height)) }
path { fill: none; stroke: #8fbf86; stroke-width: 2; vector-effect: non-scaling-stroke }
path.wrong { stroke: var(--alarm) }
path.lost { stroke: #a39a86; stroke-width: 1.5; stroke-dasharray: 4 }
path.traced { stroke: #2470d0; stroke-width: 4 }

/* The list is posted a line at a time. */
@media (prefers-reduced-motion: no-preference) {
  .posted li, path { animation: post 0.3s calc(var(--row) * 22ms) backwards }
}

@keyframes post { from { opacity: 0.15 } }

@media (max-width: 40rem) {
  .comparison { padding-inline: 0.4rem; grid-template-columns: minmax(0, 1.3fr) 2.2rem minmax(0, 1fr) }
  li { gap: 0.25rem; font-size: 0.78rem }
  .true-order small, .fault { display: none }
}

@import "stet/look";

@palette { color: #1f5c3a; gray: warm }

:root {
  --radius: 10px;
  --font-heading: "Rockwell", "Roboto Slab", "Bitter", Georgia, serif;
  --ink: #20281f;
  --paper: #fffdf5;
  --marker: #ffd83d;
  --alarm: #c8321e;
  --good: #1f7a45;
  --replay: #24408f;
  --practice: #6b3596;
}

main { min-height: 100dvh; max-width: none; padding: 0.75rem 1rem 2rem; background: #f4eedd; outline: none }
h1, h2 { font-family: var(--font-heading); font-weight: 700 }

.kit-ashgrove { --kit: #d93a3a }
.kit-brookside { --kit: #2470d0 }
.kit-kingsmead { --kit: #8444b8 }
.kit-thornhill { --kit: #0b7a68 }
.kit-official { --kit: #ff8a1f }

button:not(.plain, .primary, .ghost, th *) { background: var(--paper); box-shadow: 0 1px 3px #0003 }
button:not(.plain, .primary, .ghost, th *):hover { background: #fff5cf }

/* On a tall screen the ground is flipped about its diagonal, so that the runners come down it, and
   it's widened by `--stretch`. Each figure undoes both, and stands back up in its own shape. A
   replay's ground is shorter, to make room for its controls, so it's widened more. */
@media (orientation: portrait) and (max-width: 50rem) {
  main { --stretch: 1; padding: 0.4rem 0.5rem 1.5rem }
  .race.replay { --stretch: 1.15 }
  .race .upright { transform: matrix(0, calc(1 / var(--stretch)), 1, 0, 0, 0) }
}

/* A ground that fits a short phone would otherwise have lanes too narrow for their words. */
@media (orientation: portrait) and (height < 44rem) {
  main { --stretch: 1.35 }
  .race.replay { --stretch: 1.52 }
}

/* A phone on its side has no height to spare. */
@media (orientation: landscape) and (max-height: 28rem) {
  main:has(.race) { padding-top: 0.25rem }
  main:has(.replay) { padding-inline: 0.3rem }
}

/* There are no keys to show on a touch screen. */
@media (hover: none) and (pointer: coarse) {
  kbd.shortcut { display: none }
}

@media (prefers-reduced-motion: reduce) {
  * { animation: none !important }
}

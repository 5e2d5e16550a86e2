@import "stet/look";

@palette { color: #1f5c3a; gray: warm }

:root {
  --radius: 10px;
  --font-heading: "Rockwell", "Roboto Slab", "Bitter", Georgia, serif;
  --ink: #20281f;
  --paper: #fffdf5;
  --marker: #ffd83d;
  --alarm: #c8321e;
  --good: #1f7a45;
}

body { background: #f4eedd }
h1, h2 { font-family: var(--font-heading); font-weight: 700 }

.kit-ashgrove { --kit: #d93a3a }
.kit-brookside { --kit: #2470d0 }
.kit-kingsmead { --kit: #8444b8 }
.kit-thornhill { --kit: #0b7a68 }
.kit-official { --kit: #ff8a1f }

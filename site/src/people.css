.skin-0 { --skin: #f6d2b4 }
.skin-1 { --skin: #e3ac7f }
.skin-2 { --skin: #c2854f }
.skin-3 { --skin: #8f5a36 }
.skin-4 { --skin: #efbf9b }
.hair-0 { --hair: #2b211c }
.hair-1 { --hair: #63391d }
.hair-2 { --hair: #1d1b22 }
.hair-3 { --hair: #b5702a }

.shadow { fill: #14301a; opacity: 0.22 }
.limb, .shoe, .eyes { fill: none; stroke-linecap: round }
.limb { stroke: var(--skin); stroke-width: 5 }
.shoe { stroke: #fff; stroke-width: 4.5 }
.eyes { stroke: #1d1b22; stroke-width: 1.8 }
.shorts { fill: #232a35 }
.vest { fill: var(--kit) }
.face { fill: var(--skin) }
.hair { fill: var(--hair) }
.reflector { stroke: #fff; stroke-width: 3 }
.bib { fill: #fff }
.marker { fill: var(--marker); stroke: var(--ink); stroke-width: 1.5 }

text { fill: var(--ink); font-weight: 800; text-anchor: middle }
.bib-number { font-size: 13px; letter-spacing: -0.5px }
.marker-number { font-size: 14px; letter-spacing: -1px }

/* The picture gives a runner their pose. */
:global(.pose-turned_round) .head { scale: -1 1 }
:global(.pose-doubled_over) .head { translate: 3px 8px; rotate: 10deg; animation: pant 0.4s infinite alternate }

@keyframes pant { to { translate: 3px 5px } }

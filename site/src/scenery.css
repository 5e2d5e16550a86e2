.grass { fill: #7fb558 }
.mown { fill: #fff; opacity: 0.06 }
.mud { fill: #cdb98a }
.worn { fill: #cdb98a; opacity: 0.55 }
.finish-line { stroke: #fff; stroke-width: 16 }
.chequer { stroke: var(--ink); stroke-width: 8; stroke-dasharray: 8 }

.tape { stroke: #fff; stroke-width: 3 }
.stripes { stroke: #2d6cb5; stroke-dasharray: 9 }
.post, .trunk, .pole { stroke: #5d4128; stroke-width: 4.5; stroke-linecap: round }
.trunk { stroke-width: 9 }

.shade { fill: #14301a; opacity: 0.18 }
.leaves-0 { fill: #d9832b }
.leaves-1 { fill: #3f7d3f }
.leaves-2 { fill: #c4a22f }
.sunlit { fill: #fff; opacity: 0.14 }

.coat-0 { --kit: #56636e }
.coat-1 { --kit: #7d5a45 }
.coat-2 { --kit: #3d5a4c }
.coat-3 { --kit: #6a5670 }
.scarf { stroke: #f3e6c4; stroke-width: 4; stroke-linecap: round }

.pennant { fill: var(--alarm) }
text { fill: #fff; font-size: 16px; font-weight: 800; text-anchor: middle }

.canopy { fill: var(--kit) }
.legs, .string { stroke: #f3efe2; stroke-width: 2.5 }
.school { font-size: 11px }

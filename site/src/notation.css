.notation { display: inline-flex; flex-wrap: wrap; align-items: center; gap: 0 .75rem; min-width: 0 }
.notation small { display: block; color: var(--muted-foreground) }
.dynamics { font-style: italic; font-weight: 700 }

.staff { max-width: 100%; fill: currentColor }
.staff line { stroke: currentColor; stroke-width: 1; opacity: .45 }
.staff .ledger { opacity: .8 }
.staff path { fill: none; stroke: currentColor; stroke-width: 1.3; stroke-linecap: round }
.staff .clef { stroke-width: 1.9 }
.staff text { font: italic 10px serif }

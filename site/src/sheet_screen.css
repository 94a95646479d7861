.segmented { justify-self: start; max-width: 100%; overflow-x: auto }
.segmented small { color: var(--muted-foreground) }

.song { display: grid; gap: .75rem }
.song h2 { font-size: 1.4rem; break-after: avoid }
.song h2 small { margin-inline-start: .6rem; font: 400 .9rem var(--font-sans); color: var(--muted-foreground) }
.lines { display: grid; gap: .6rem; margin: 0; padding: 0; list-style: none }

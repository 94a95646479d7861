.ruling { display: grid; gap: .5rem; margin-block-end: 1rem }
.ruling h2 { font: inherit; color: var(--muted-foreground) }
.ruling :global(.reading) { font-size: 2rem }
.withdrawn :global(.reading) { text-decoration: line-through; color: var(--muted-foreground) }

.history { display: grid; gap: 1rem; padding: 0; margin: 0; list-style: none }
.history li { padding-inline-start: 1rem; border-inline-start: 2px solid var(--border); overflow-wrap: anywhere }
.history li:first-child { border-color: var(--primary) }

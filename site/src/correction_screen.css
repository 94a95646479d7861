.ruling { display: grid; gap: .5rem; margin-block-end: 1rem; padding: 1rem 1.25rem; border-radius: var(--radius); background: var(--pencil) }
.ruling.withdrawn { background: var(--muted) }
.ruling :global(.reading) { font-size: 2rem }
.withdrawn :global(.reading) { text-decoration: line-through; color: var(--muted-foreground) }

.printed li { display: grid; grid-template-columns: minmax(0, 1fr) minmax(0, 1fr) 8rem; align-items: center }
.printed .badge { justify-self: end }
@media (max-width: 40rem) {
  .printed li { grid-template-columns: minmax(0, 1fr) auto }
  .printed li > div { grid-column: 1 / -1 }
}

.history p { margin: 0 }
.history { display: grid; gap: 1rem; padding: 0; margin: 0; list-style: none }
.history li { padding-inline-start: 1rem; border-inline-start: 2px solid var(--border) }
.history li:first-child { border-color: var(--primary) }

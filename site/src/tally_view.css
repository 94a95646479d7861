.summary { display: grid; grid-template-columns: 1fr auto; align-items: baseline; gap: .6rem 1rem }
.summary > :is(progress, p) { grid-column: 1 / -1; width: 100%; margin: 0 }
.summary > :is(strong, p) { display: flex; align-items: center; gap: .5rem }
.summary > strong { font-size: 1.1rem }
.summary :global(svg) { flex: none }

.line {
  display: grid; grid-template-columns: 13rem minmax(0, 1fr) auto; align-items: center; gap: .5rem 1.5rem;
  padding: .75rem 1.25rem; break-inside: avoid;
}
.erasing { border-inline-start: 4px solid var(--destructive); padding-inline-start: calc(1.25rem - 3px) }

.where { display: flex; align-items: center; gap: .9rem; color: inherit; text-decoration: none }
.where:hover strong { text-decoration: underline }
.where small { display: block; color: var(--muted-foreground) }
.measure { flex: none; min-width: 3.6rem; font: 600 1.75rem var(--font-heading) }
.measure small { display: inline; margin-inline-end: .15rem; font-size: .9rem; font-weight: 400 }

.change { display: grid; grid-template-columns: minmax(0, 1fr) auto minmax(0, 1fr); align-items: center; gap: .75rem; max-width: 36rem }
.change > :global(svg) { color: var(--muted-foreground) }
.side { display: grid; padding: .4rem .7rem; border-radius: var(--radius) }
.side > small { font-size: .72rem; font-weight: 600; letter-spacing: .05em; text-transform: uppercase; color: var(--muted-foreground) }

.write, .keep { background: var(--pencil) }
.erase { background: var(--eraser) }
.erase :global(.reading) { text-decoration: line-through 1px }

.keep { max-width: 36rem; margin: .4rem 0 0; padding: .4rem .7rem; border-radius: var(--radius); list-style: none }

.reason { margin-block-start: .3rem; padding-inline: .7rem; font-size: .875rem; color: var(--muted-foreground) }
.box { width: 1.4rem; height: 1.4rem; border: 1.5px solid; border-radius: 3px }

@media screen and (max-width: 50rem) {
  .line { grid-template-columns: minmax(0, 1fr) auto; padding-inline: .9rem; column-gap: .5rem }
  .what { grid-area: 2 / 1 / auto / -1 }
  .change { gap: .3rem }
}

@media print {
  .line { grid-template-columns: 11rem minmax(0, 1fr) auto; padding-block: .25rem }
  .write, .erase, .keep { border: 1px solid; background: none }
  .erase { border-style: dashed }
}

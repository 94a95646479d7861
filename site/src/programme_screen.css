.programme { margin: 0; padding: 0; list-style: none }
.programme li { padding: .4rem .5rem; border-block-end: 1px solid var(--border) }
.programme label { display: grid; grid-template-columns: minmax(0, 1fr) min(18rem, 54%); align-items: center; gap: .75rem }
.programme label > * { grid-column: auto }
.programme label small { display: block; color: var(--muted-foreground) }
.programme select { width: 100%; scroll-margin-block: 8rem; text-overflow: ellipsis }
.unsung strong { font-weight: 400; color: var(--muted-foreground) }
.changed { background: var(--pencil) }

/* Otherwise a refusal is scrolled to where the nav covers it. */
form :global(.form-error) { scroll-margin-block-end: 5rem }

/* The button stays in reach, however many songs there are. */
footer { position: sticky; bottom: 0; align-items: center; padding-block: .6rem; background: var(--background) }

/* On a phone it sits on the nav. The look's top bar is 3.25rem of the two bars' height. */
@media (max-width: 48rem) {
  footer { bottom: calc(var(--look-bars) - 3.25rem) }
}

.segmented { justify-self: start; max-width: 100%; overflow-x: auto }
.segmented small { color: var(--muted-foreground) }
@media (max-width: 30rem) {
  .segmented button { gap: .2rem; padding-inline: .4rem; font-size: .85rem }
}

.song { display: grid; gap: .6rem; margin-block-start: .75rem }
.song h2 { display: flex; flex-wrap: wrap; align-items: baseline; gap: 0 .6rem; margin: 0; font: 600 1.5rem var(--font-heading); break-after: avoid }
.song h2 small { font: 400 .9rem var(--font-sans); color: var(--muted-foreground) }
.song h2 .printing { margin-inline-start: auto; font-weight: 600; color: inherit }
.left-out { font-size: .875rem; color: var(--muted-foreground) }
.lines { display: grid; gap: .6rem; margin: 0; padding: 0; list-style: none }

/* It's blue, round and at the far side from the lines' buttons, so that it isn't taken for one. */
.whole-song { justify-self: start; border: 1px solid; border-radius: 99rem; color: var(--primary-text) }

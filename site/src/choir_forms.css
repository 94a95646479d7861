.choice { padding: .6rem .8rem; border: 1px solid var(--border); border-radius: var(--radius); cursor: pointer }
.choice:has(:checked) { border-color: var(--primary); background: color-mix(in srgb, var(--primary) 7%, transparent) }
.choice small { display: block; color: var(--muted-foreground) }

.printings > li { flex-wrap: wrap; row-gap: 0 }
.printings > li > div { flex-basis: 9rem }
.contents { flex-basis: 100%; padding: 0; border: 0; font-size: .875rem; color: var(--muted-foreground) }
.contents summary { padding-block: .25rem; font-weight: 400 }
.contents p { margin: 0 }

.mistake { display: block; margin: 0 }
.mistake dt { color: var(--muted-foreground) }
.mistake dd { margin: .15rem 0 1rem }
.mistake dd, .reply { white-space: pre-line }
.answer :global(form) { max-width: 44rem }

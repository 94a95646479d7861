.choirs { display: grid; grid-template-columns: repeat(auto-fill, minmax(min(100%, 22rem), 1fr)); gap: 1rem; padding: 0; list-style: none }
.choirs li { position: relative; align-content: start }
.choirs li:has(.cover:hover) { border-color: var(--primary) }
.choirs h2 { font: 600 1.45rem/1.2 var(--font-heading) }

/* The link covers its card. */
.cover { color: var(--primary-text); text-decoration: none }
.cover::after { content: ""; position: absolute; inset: 0 }
.applicants { position: relative }
.asked { border-style: dashed; background: none }

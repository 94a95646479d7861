.choirs { display: grid; grid-template-columns: repeat(auto-fill, minmax(min(100%, 22rem), 1fr)); gap: 1rem; padding: 0; list-style: none }
.choirs li { position: relative; align-content: start }
.choirs li:hover { border-color: var(--primary) }
.choirs h2 { font: 600 1.45rem/1.2 var(--font-heading); overflow-wrap: anywhere }

/* The link covers its card. */
.choirs a { color: var(--primary-text); text-decoration: none }
.choirs a::after { content: ""; position: absolute; inset: 0 }

/* The button has a whole reading in it, so it wraps, and goes below the place if it needs the room. */
.replaced li { flex-wrap: wrap; row-gap: .25rem }
.replaced li > div { flex-basis: 12rem }
.replaced button { max-width: 100%; height: auto; white-space: normal; text-align: start }

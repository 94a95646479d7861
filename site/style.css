@import "stet/look";

/* Estonia's cornflower blue, on the warm grays of music paper. */
@palette { color: #1f5fb0; gray: warm }

:root {
  --font-heading: "Iowan Old Style", "Palatino Linotype", Palatino, Georgia, "Liberation Serif", serif;
  --font-size: .9375rem;

  /* Yellow like the pencil, and pink like its eraser. */
  --pencil: light-dark(#fdf3cf, #3b3416);
  --eraser: light-dark(#fde8e6, #43211f);
}

.eyebrow { display: flex; align-items: center; gap: .5rem; color: var(--primary-text); font-weight: 600 }

/* Signing in */
.welcome {
  display: grid; grid-template-columns: repeat(auto-fit, minmax(min(100%, 20rem), 1fr));
  align-items: center; align-content: center; gap: 2rem 4rem;
  max-width: 62rem; min-height: 100dvh; margin-inline: auto; padding: 2rem 1.25rem;
}
.welcome h1 { font-size: clamp(2rem, 5vw, 3rem); line-height: 1.1 }
.example .pencilled { padding: .5rem .9rem 0; border-radius: var(--radius); background: var(--pencil) }
.sign-in { width: 100%; max-width: 24rem; margin-inline: auto }
.signed-out { visibility: hidden }
.sign-in-again { width: 26rem; border: 0; background: none; box-shadow: none }
.sign-in-again[open] { display: grid; gap: 1rem }
.sign-in-again > .row { order: -1 }
.sign-in-again::backdrop { background: var(--background) }
fieldset[name=code] { display: contents }

/* A reading, wherever it's shown */
.reading { font-family: var(--font-heading); font-size: 1.2rem; font-weight: 600 }

/* Forms */
.form-width { width: 100%; max-width: 44rem }
.known { display: block }
.known p { margin: 0 }
.join [role=combobox], .join label > * { width: 100% }
dialog.roomy { width: 40rem }
.fields { display: grid; grid-template-columns: repeat(auto-fit, minmax(8.5rem, 1fr)); gap: 1rem }
.reading-field { display: grid; grid-template-columns: repeat(auto-fit, minmax(14rem, 1fr)); align-items: end; gap: .25rem 1rem }
.reading-field > .row { min-height: 2.25rem }
.list .field-error { color: var(--destructive) }

/* Two rows may differ only in their last letter, so their words wrap, and are never cut short. */
main, dialog { overflow-wrap: anywhere }
.list small, .wraps, [role=option], [role^=menuitem] { white-space: normal }
td.wraps { min-width: 6rem }

/* The top bar has to fit a tablet, or every screen would scroll sideways. */
.account-name { max-width: 8rem; overflow: hidden; text-overflow: ellipsis }
@media (48rem < width < 64rem) {
  .account-name, .shell > header nav svg { display: none }
}

/* Paper */
@media print { .screen-only, .shell > header { display: none !important } }
@media screen { .print-only { display: none !important } }

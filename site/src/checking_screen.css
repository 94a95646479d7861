.unchecked li { display: grid; grid-template-columns: minmax(0, 1fr) minmax(0, 1fr) auto 18rem; align-items: center; gap: .5rem 1rem }
.unchecked form { flex-wrap: nowrap }

@media (max-width: 50rem) {
  .unchecked li { grid-template-columns: minmax(0, 1fr) auto }
  .unchecked li > :is(div, form) { grid-column: 1 / -1 }
}

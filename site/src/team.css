/* Only the address shows a stranger, so it has the row's width, and the buttons go below it. */
.applicant { flex-wrap: wrap; row-gap: .25rem }
.applicant > div { flex-basis: 75% }
.address { display: block }

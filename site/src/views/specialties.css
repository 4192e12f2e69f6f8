.meter { position: relative; height: 0.8rem; min-width: 3rem }
.meter span { position: absolute; inset-block: 0; left: 0; border-radius: 3px }

.specialties :global(th:nth-child(2)) { width: 50% }
.specialties :global(tr):has(.total) { font-weight: 650 }

/* On a phone, the bars give up their room so that the figures stay in view. */
.specialties :global(table) { min-width: 0 !important; table-layout: auto }
.specialties :global(:is(th, td)) { min-width: 0; max-width: none; white-space: nowrap }

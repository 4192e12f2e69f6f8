.correcting { width: min(32rem, 100% - 1.5rem); max-width: none }
.correcting form { display: grid; grid-template-columns: minmax(0, 1fr); gap: 1rem }
.correcting h2 { margin: 0; font: 700 1.2rem/1.3 var(--font-heading); overflow-wrap: anywhere }
.correcting small { color: var(--muted-foreground); overflow-wrap: anywhere }
.correcting :is(input:not([type="checkbox"]), select) { width: 100%; min-width: 0 }
.correcting select { text-overflow: ellipsis }
.correcting footer { display: flex; flex-wrap: wrap; justify-content: end; gap: 0.4rem }
.correcting p { margin: 0 }

.field, .dates { display: grid; grid-template-columns: minmax(0, 1fr); gap: 0.375rem 0.75rem }
.dates { grid-template-columns: repeat(2, minmax(0, 1fr)) }
.dates :is(small, p) { grid-column: 1 / -1 }

.leave-out { margin-right: auto }

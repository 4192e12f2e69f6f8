.questions { outline: none; container-type: inline-size }
.questions h3 { margin: 0; font: 650 0.97rem/1.35 var(--font-sans) }
.questions p { margin: 0 }

.standing { display: flex; align-items: center; gap: 0.35rem; font-weight: 600 }
.settled, .about { color: var(--muted-foreground) }
.about, .stakes { font-size: 0.88rem; overflow-wrap: anywhere }

.open, .answers ul { margin: 0; padding: 0; list-style: none }
.open { counter-reset: question }

.open > li {
  display: grid;
  grid-template-columns: auto minmax(0, 1fr) minmax(0, 1fr);
  align-items: start;
  gap: 0.5rem 0.75rem;
  margin: 0;
  padding-block: 0.7rem;
  border-top: 1px solid var(--border);
  counter-increment: question;
}

.open > li::before {
  content: counter(question);
  width: 1.5rem;
  border-radius: 50%;
  background: var(--selected);
  color: var(--primary-text);
  font: 650 0.8rem/1.5rem var(--font-sans);
  text-align: center;
}

.choices { display: flex; flex-wrap: wrap; gap: 0.3rem }
.choices .is-met, .choices .is-not_met { border-color: var(--solid); background: var(--wash) }

.answers {
  margin-top: 0.6rem;
  padding: 0.65rem 0.5rem 0.4rem 0.85rem;
  border-radius: 0.6rem;
  background: var(--selected);
}

.answers li {
  display: flex;
  align-items: center;
  justify-content: space-between;
  gap: 0.5rem;
  margin: 0;
  font-size: 0.93rem;
}

.answers button { flex: none }

@container (width < 36rem) {
  .open > li { grid-template-columns: auto minmax(0, 1fr) }
  .choices { grid-column: 2 }
}

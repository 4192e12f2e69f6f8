.posting { padding-top: 0.5rem }
.posting > header { flex-wrap: nowrap }
.posting :global([role="tablist"]) { flex: 1; min-width: 0; overflow-x: auto }
.posting :global([role="tabpanel"]) { padding: 0 }

/* A tab wraps only if it's wider than the whole list, as one with units at half is on a phone. */
.posting :global([role="tab"]) {
  flex: none;
  max-width: 100%;
  height: auto;
  white-space: normal;
  text-align: start;
}

.verdict-icon { display: inline-flex; color: var(--solid) }

.needs { display: flex; flex-wrap: wrap; align-items: end; gap: 0.6rem }
.needs label { font-size: 0.86rem }
.months { width: 7rem }
.units { display: grid; flex: 1 1 13rem; gap: 0.375rem }

.outcome {
  display: grid;
  grid-template-columns: repeat(auto-fit, minmax(min(19rem, 100%), 1fr));
  align-items: center;
  gap: 0.5rem 1.75rem;
  margin-top: 0.85rem;
  padding: 0.85rem 1.1rem;
  border-radius: 0.6rem;
  background: var(--wash);
}

.outcome h2 { margin: 0; font: 400 1.6rem/1.2 var(--font-heading) }
.outcome strong { margin-right: 0.3rem; color: var(--word); font-weight: 700 }
.outcome h2 span { white-space: nowrap }
.outcome p { margin: 0.2rem 0 0; font-size: 0.93rem }

.set-aside { grid-column: 1 / -1; font-size: 0.9rem }
.set-aside h3 { margin: 0; font: 600 0.9rem var(--font-sans) }
.set-aside ul { margin: 0.25rem 0 0; padding: 0; list-style: none; overflow-wrap: anywhere }

.gauge {
  position: relative;
  height: 1.3rem;
  margin: 1.4rem 0 0.4rem;
  border-radius: 4px;
  background: var(--card);
}

.gauge > span {
  position: absolute;
  inset-block: 0;
  left: 0;
  border-radius: 4px;
  transition: width 0.25s, left 0.25s;
}

.gauge > .needle {
  inset-block: -0.35rem;
  width: 2px;
  margin-left: -1px;
  background: var(--foreground);
}

.needle b {
  position: absolute;
  bottom: 100%;
  translate: -50%;
  font-size: 0.8rem;
  white-space: nowrap;
}

@media (prefers-reduced-motion) {
  .gauge > span { transition: none }
}

.outcome .in-use { font-weight: 600 }

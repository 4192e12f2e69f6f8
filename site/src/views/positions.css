.positions :global(td) { vertical-align: top; white-space: normal }
.positions small { display: block; color: var(--muted-foreground) }
.positions small.warning { color: var(--warning) }

.source { display: flex; align-items: center; gap: 0.5rem; margin-top: 0.25rem }

.placed {
  margin-left: calc((var(--depth) - 1) * 0.7rem);
  padding-left: 0.7rem;
  border-left: 2px solid var(--border);
}

.skipped { margin-top: 1rem; font-size: 0.9rem }
.skipped h3 { font: 600 0.9rem var(--font-sans) }

.skipped ul {
  max-height: 14rem;
  margin: 0.35rem 0 0;
  padding: 0;
  overflow-y: auto;
  list-style: none;
  overflow-wrap: anywhere;
}

.positions :global(th:nth-child(-n + 2)) { width: 28% }

small.mine { display: block; color: var(--muted-foreground); font-weight: 400 }
.mine b { color: var(--primary-text); font-weight: 600 }

.aside { display: flex; flex-wrap: wrap; align-items: center; justify-content: end; margin: 0 }
.said { flex: 1 1 14rem; padding-block: 0.15rem }

.help { width: min(44rem, 100% - 1.5rem); max-width: none }
.help header { display: flex; align-items: center; justify-content: space-between }
.help h2 { margin: 0; font: 700 1.4rem var(--font-heading) }

.help ul {
  margin-block: 1rem;
  padding: 0.75rem 1rem 0.75rem 2rem;
  border-radius: 0.6rem;
  background: var(--selected);
  font-weight: 600;
}

.help dl { display: grid; grid-template-columns: 6.5rem 1fr; gap: 0.7rem 1rem; margin: 0 }
.help dt { color: var(--foreground); font-weight: 650 }
.help dd { margin: 0 }

@media (max-width: 34rem) {
  .help dl { grid-template-columns: 1fr; row-gap: 0.15rem }
  .help dd { margin-bottom: 0.6rem }
}

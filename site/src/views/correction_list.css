.corrections { outline: none }
.corrections h3 { margin: 0.6rem 0 0; font: 600 0.9rem var(--font-sans) }
.corrections ul { margin: 0; padding: 0; list-style: none }

.corrections li {
  display: flex;
  align-items: center;
  justify-content: space-between;
  gap: 0.5rem;
  margin: 0;
  padding-block: 0.3rem;
  font-size: 0.93rem;
  overflow-wrap: anywhere;
}

.corrections small { display: block; color: var(--muted-foreground) }
.corrections button { flex: none }

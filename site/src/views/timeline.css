.timeline { container-type: inline-size }

.legend {
  display: flex;
  flex-wrap: wrap;
  gap: 0.15rem 1rem;
  margin: 0;
  padding: 0;
  list-style: none;
}

.legend li {
  display: flex;
  align-items: center;
  gap: 0.35rem;
  margin: 0;
  color: var(--muted-foreground);
  font-size: 0.82rem;
}

.legend span { width: 1.1rem; height: 0.7rem; border-radius: 2px }

.lane { display: grid; grid-template-columns: 15.5rem minmax(0, 1fr); column-gap: 0.75rem }
.job:hover { background: var(--muted) }

.name {
  display: block;
  min-width: 0;
  padding: 0.2rem 0;
  font-size: 0.88rem;
  line-height: 1.25;
  text-align: start;
}

.name > * { display: block; overflow: hidden; text-overflow: ellipsis; white-space: nowrap }
.name small { color: var(--muted-foreground); font-size: 0.78rem; font-weight: 400 }

.placed .name {
  margin-left: calc(0.3rem + (var(--depth) - 1) * 0.7rem);
  padding-left: 0.7rem;
  border-left: 2px solid var(--border);
  border-radius: 0;
}

.years {
  position: relative;
  grid-column: -2;
  height: 1.3rem;
  color: var(--muted-foreground);
  font-size: 0.76rem;
}

.years span {
  position: absolute;
  inset-block: 0;
  padding-left: 0.25rem;
  border-left: 1px solid var(--border);
}

/* A line is ruled at each January. */
.track {
  position: relative;
  min-height: 2.1rem;
  background: linear-gradient(to right, var(--border) 1px, transparent 1px) 0 0 / calc(100% / var(--years)) 100%;
}

.track > * { position: absolute; inset-block: 0.45rem }
.bar span { position: absolute; inset: auto 0 0 }
.bar:hover { filter: brightness(1.12) }
.unpaid .bar { opacity: 0.35 }

.capped { background: var(--destructive) }
.legend .capped { height: 3px }
.track > .capped { inset-block: 0.25rem auto; height: 3px }

.track > .too-early {
  inset-block: 0;
  background: color-mix(in oklab, var(--foreground) 8%, transparent);
}

.earned { --chroma: 0.07; border-top: 1px solid var(--input) }
.credit .name { align-self: center; font-weight: 650 }
.toward .name small { white-space: normal }
.credit .track { min-height: 2.8rem }
.credit .bar { top: 0.65rem }

@container (width < 36rem) {
  .lane { grid-template-columns: minmax(0, 1fr) }
  .name { padding-top: 0.4rem }
  .years span:nth-child(even) { display: none }
}

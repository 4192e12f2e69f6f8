.editor { display: flex; flex-direction: column }

.sheet {
  flex: 1;
  min-height: 0;
  overflow-y: auto;
  border: 1px solid var(--input);
  border-radius: var(--radius);
}

.sheet:focus-within { outline: 2px solid var(--ring); outline-offset: -1px }

.layers { position: relative; min-height: 100% }

/* The two layers have to wrap their lines in just the same places. */
.layers ol,
.layers textarea {
  box-sizing: border-box;
  margin: 0;
  padding: 0.7rem 0.6rem 0.7rem 2.3rem;
  border: 0;
  font: 0.94rem/1.65 var(--font-sans);
  font-kerning: none;
  font-variant-ligatures: none;
  white-space: pre-wrap;
  overflow-wrap: break-word;
  tab-size: 4;
}

.layers ol { min-height: 12rem; list-style: none; color: transparent; counter-reset: line }
.layers li { position: relative; min-height: 1lh; margin: 0; counter-increment: line }

.layers li::before {
  content: counter(line);
  position: absolute;
  top: 0.2rem;
  right: calc(100% + 0.6rem);
  color: var(--muted-foreground);
  font-size: 0.72rem;
  white-space: nowrap;
}

.layers textarea {
  position: absolute;
  inset: 0;
  width: 100%;
  height: 100%;
  max-height: none;
  overflow: hidden;
  outline: none;
  background: none;
  box-shadow: none;
  resize: none;
  field-sizing: fixed;
}

mark {
  padding: 0;
  border-radius: 3px;
  background: var(--ink);
  box-shadow: 0 0 0 1.5px var(--ink);
  color: inherit;
}

.ink-dates { --ink: light-dark(#fdeaa8, #564713) }
.ink-agency { --ink: light-dark(#e6dcfb, #45356e) }
.ink-unit { --ink: light-dark(#c9ecef, #15494f) }
.ink-hours { --ink: light-dark(#fcd9d0, #65302a) }

.stages {
  display: grid;
  grid-template-columns: 1fr 1fr;
  gap: 0.4rem 0.75rem;
  margin: 0.8rem 0 0;
  padding: 0;
  list-style: decimal inside;
  font-size: 0.86rem;
}

.stages li { margin: 0 }
.stages li::marker { color: var(--muted-foreground) }
.stages mark { font-weight: 600 }

@media screen and (width > 62rem) {
  .editor { position: sticky; top: 1rem; height: calc(100dvh - 6.2rem); min-height: 24rem }
}

@media screen and (width <= 62rem) {
  .sheet { flex: none; max-height: 50dvh }
}

@import "stet/look";

@palette { color: #0f6e78; gray: warm }

:root {
  --font-size: 15px;
  --font-heading: "Iowan Old Style", Charter, Georgia, "Liberation Serif", serif;
  --radius: 8px;
  --desk: light-dark(#f5f2ec, #141312);
}

body { background: var(--desk) }

/* An element that's tinted takes its colors from --hue, which is its specialty's. */
.tinted {
  --hue: 205;
  --chroma: 0.13;
  --solid: light-dark(oklch(0.58 var(--chroma) var(--hue)), oklch(0.72 var(--chroma) var(--hue)));
}

.tinted.gray { --chroma: 0 }

.is-met { --solid: var(--success-mark); --word: var(--success); --wash: var(--success-soft) }
.is-open { --solid: var(--warning-mark); --word: var(--warning); --wash: var(--warning-soft) }

.is-not_met {
  --solid: var(--destructive);
  --word: var(--destructive);
  --wash: var(--destructive-soft);
}

/* Everywhere on the page, solid is sure and hatched is only possible. */
.sure { background: var(--solid) }

.maybe {
  background: repeating-linear-gradient(
    135deg,
    color-mix(in oklab, var(--solid) 65%, transparent) 0 1.5px,
    color-mix(in oklab, var(--solid) 16%, transparent) 1.5px 5px
  );
}

.page { max-width: 100rem; margin-inline: auto; padding: 0 1.5rem 3rem }

.masthead {
  display: flex;
  flex-wrap: wrap;
  align-items: center;
  gap: 0.5rem 0.85rem;
  padding-block: 1.1rem;
}

.masthead hgroup { flex: 1 1 16rem }
.masthead h1 { font-size: 1.45rem; line-height: 1.2 }
.masthead p { margin: 0; color: var(--muted-foreground); font-size: 0.93rem }

.logo {
  display: grid;
  place-items: center;
  width: 2.6rem;
  height: 2.6rem;
  border-radius: 0.7rem;
  background: var(--primary);
  color: var(--primary-foreground);
  font-size: 1.4rem;
}

main {
  display: grid;
  grid-template-columns: minmax(21rem, 1fr) minmax(0, 1.9fr);
  align-items: start;
  gap: 1rem;
}

.results { display: grid; grid-template-columns: minmax(0, 1fr); gap: 1rem; outline: none }

.panel {
  padding: 1rem 1.25rem;
  border: 1px solid var(--border);
  border-radius: 0.8rem;
  --background: var(--card);
  background: var(--card);
}

.panel > header {
  display: flex;
  flex-wrap: wrap;
  align-items: center;
  justify-content: space-between;
  gap: 0.35rem 1rem;
  margin-bottom: 0.65rem;
}

.panel > header h2 { margin: 0; font: 700 1.2rem/1.3 var(--font-heading) }

.panel table :is(tr, th, td) { --row-background: var(--card) }

.tools { display: flex; gap: 0.3rem }

.footnote { margin: 0.65rem 0 0; color: var(--muted-foreground); font-size: 0.86rem }

.long-menu [role="menu"] { max-height: min(20rem, 60dvh); overflow-y: auto }

@media (max-width: 62rem) {
  .page { padding-inline: 0.65rem }
  main { grid-template-columns: minmax(0, 1fr) }
  .panel { padding-inline: 0.85rem }
}

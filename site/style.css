@import "stet/look";

@palette { color: #0b7285 }

:root {
  --font-heading: "Iowan Old Style", "Palatino Linotype", Charter, "Bitstream Charter", Georgia, serif;
  --incoming: light-dark(#7c3aad, #cfa3f2);
  --outgoing: light-dark(#b4530a, #f5a962);
}

.app {
  min-height: 100dvh;
  background: var(--sidebar);
}

.app > main {
  max-width: 110rem;
  margin: 0 auto;
  padding: 1rem clamp(0.75rem, 2vw, 1.5rem) 2rem;
  outline: none;
}

.masthead {
  display: flex;
  flex-wrap: wrap;
  align-items: center;
  gap: 0.5rem 2rem;
  padding: 0.6rem clamp(0.75rem, 2vw, 1.5rem);
  border-bottom: 1px solid var(--border);
  background: var(--card);
}

.masthead h1 {
  display: flex;
  align-items: center;
  gap: 0.5rem;
  font-size: 1.3rem;
  color: var(--primary-text);
}

.masthead [role="tablist"] { max-width: 100%; border: 0; box-shadow: none }
.masthead search { flex: 1 1 14rem; max-width: 24rem; margin-left: auto }
.app [role="combobox"] { width: 100% }

.panel {
  display: flex;
  flex-direction: column;
  gap: 0.9rem;
  min-width: 0;
  padding: 1.1rem 1.25rem;
  border: 1px solid var(--border);
  border-radius: 0.8rem;
  background: var(--card);
  overflow-wrap: anywhere;
}

h1, h2, h3, h4, p { margin: 0 }
h2 { font: 700 1.5rem/1.25 var(--font-heading) }
h3 { font-size: 0.95rem }

/* The one figure that a panel is about. */
.verdict { padding: 0.7rem 0.9rem; border-radius: 0.6rem; background: var(--selected) }
.verdict strong { color: var(--primary-text); font: 700 1.9rem/1.1 var(--font-heading) }
.verdict.bad { background: var(--destructive-soft) }
.verdict.bad strong { color: var(--destructive) }

.count {
  color: var(--muted-foreground);
  font-family: var(--font-sans);
  font-weight: 400;
}

.rows { margin: 0; padding: 0; list-style: none }
.rows > li { margin: 0; padding: 0.2rem 0 }

.link-entry, .link-entry > summary { min-height: 0; margin: 0; padding: 0; border: 0 }
.link-entry > :not(summary) { margin: 0.2rem 0 0 1rem }

.page-link { font-weight: 500; text-decoration: none }
.page-link:hover { text-decoration: underline }

.hops { display: block; color: var(--muted-foreground); font-size: 0.78rem }
.hops code { display: inline-block; padding: 0; border: 0; background: none; font-size: inherit }

/* The map follows the keyboard at once, so that the window can scroll to where a page ends up. */
.zoomable-picture:has(:focus-visible) { transition: none }

.with-panel {
  display: grid;
  grid-template-columns: minmax(0, 1fr);
  align-items: start;
  gap: 1rem;
}

@media (min-width: 62rem) {
  .with-panel { grid-template-columns: minmax(0, 1fr) clamp(22rem, 31vw, 34rem) }
}

.intro { display: flex; flex-wrap: wrap; align-items: center; gap: 0.5rem; margin-bottom: 1rem }
.intro > :first-child { flex: 1 1 22rem }
.intro p { color: var(--muted-foreground) }

.cards {
  display: grid;
  grid-template-columns: repeat(auto-fit, minmax(min(100%, max(20rem, 30%)), 1fr));
  gap: 1rem;
}

@media (max-width: 30rem) {
  .masthead [role="tablist"] { flex: 1 1 100%; justify-content: space-between; gap: 0.4rem }
}

@import "stet/look";

@palette { color: #14666b; gray: warm }

:root { --radius: 0.45rem }

.app {
  display: grid;
  grid-template: auto 1fr / 15rem minmax(0, 1fr);
  min-height: 100dvh;
}

.top-bar { grid-column: 1 / -1; padding: 0.5rem 1.5rem; background: #13292d; color: #f2efe6; --gap: 0.25rem }
.wordmark { flex: 1; display: flex; align-items: center; gap: 0.6rem; font-weight: 650; font-size: 1.05rem }
.wordmark svg { color: #f5c531 }

.sidebar {
  padding: 1rem 0.75rem;
  align-content: start;
  background: var(--muted);
  border-inline-end: 1px solid var(--border);
}

.pitch { padding: 0.9rem 0.75rem; border-top: 1px solid var(--border); font-size: 0.8rem }

main {
  display: grid;
  grid-template-columns: minmax(0, 1fr);
  align-content: start;
  gap: 1.1rem;
  width: 100%;
  max-width: 88rem;
  margin-inline: auto;
  padding: 1.25rem 1.75rem 3rem;
}

h1, h2, h3 { overflow-wrap: anywhere }

.toolbar { display: flex; flex-wrap: wrap; align-items: center; gap: 0.4rem }
.toolbar > :first-child { flex: 1 1 26rem; margin: 0 }

.fields { display: grid; grid-template-columns: repeat(auto-fit, minmax(8rem, 1fr)); gap: 0.75rem; align-items: start }

.panel > p { margin: 0 }
.panel { display: grid; grid-template-columns: minmax(0, 1fr); gap: 0.9rem; padding: 0 }
.halves { display: grid; grid-template-columns: repeat(auto-fit, minmax(min(22rem, 100%), 1fr)); gap: 1.25rem; align-items: start }
.halves h3 { margin: 0; line-height: 1.9rem }

dialog.roomy { width: 70rem; max-width: calc(100vw - 1.5rem) }
.log-field { --code-min-height: 17rem; --code-max-height: 17rem }
.mistakes { display: grid; gap: 0.5rem; margin: 0; padding: 0; list-style: none }
.meaning { max-width: 15rem }
.meaning.unmapped { border-color: #7a5cc0; box-shadow: 0 0 0 3px #b7a3e0 }
dialog.help { width: 30rem }
.help .toolbar, .log-field .toolbar { flex-wrap: nowrap }
.project-actions { display: grid; grid-template-columns: 1fr 1fr; gap: 0.4rem }
.project-actions p { grid-column: 1 / -1 }
.project-actions button { padding-inline: 0.4rem }
.run-choice { justify-self: start; flex-wrap: wrap }

.totals { display: grid; grid-template-columns: repeat(auto-fit, minmax(6.5rem, 1fr)); gap: 0.75rem; margin: 0 }
.totals > div { display: block; grid-column: auto; padding-inline-start: 0.7rem; border-inline-start: 4px solid var(--foreground) }
.totals dt { color: var(--muted-foreground); font-size: 0.8rem }
.totals dd { margin: 0; font-size: 1.25rem; font-weight: 650; font-variant-numeric: tabular-nums }

.queries {
  max-height: 11rem;
  margin: 0;
  padding: 0.25rem 0.8rem;
  overflow-y: auto;
  border-radius: var(--radius);
  background: color-mix(in srgb, #f5c531 18%, var(--background));
}
.queries li { display: grid; grid-template-columns: auto 1fr auto; align-items: center; gap: 0.6rem; margin: 0.25rem 0 }

.figure { margin: 0; border: 1px solid var(--border); border-radius: var(--radius); overflow: hidden }
.figure figcaption {
  margin: 0;
  padding: 0.4rem 0.8rem;
  border-top: 1px solid var(--border);
  color: var(--muted-foreground);
  font-size: 0.8rem;
}
.sheet { display: block; width: 100% }
.zoom { flex: 0 1 24rem; flex-wrap: nowrap; white-space: nowrap }
.zoom > div { flex: 1 }

.with-icon { display: inline-flex; align-items: center; gap: 0.45rem; vertical-align: middle }
.swatch { flex: none; width: 0.65rem; height: 0.65rem; border-radius: 0.2rem }

/* A run's table has nine columns, and its ties are in the last. */
@media (min-width: 60rem) {
  .lines :is(th, td):not(:first-child) { min-width: 0; padding-inline: 0.5rem }
}

@media (max-width: 60rem) {
  .app { grid-template: auto auto 1fr / minmax(0, 1fr) }
  .top-bar, main { padding-inline: 0.9rem }
  .pitch { display: none }
  .sidebar { padding-block: 0.6rem; --gap: 0.3rem; border-inline-end: 0 }
}

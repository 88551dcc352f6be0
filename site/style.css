@import "stet/look";

@palette { color: #58b4ee }

:root {
  --font-heading: "Iowan Old Style", "Palatino Linotype", Palatino, Georgia, serif;
  --panel: #11263b;
  --panel-edge: #23405c;
  --quiet: #9db6cb;
  --captain: #ff8a78;
  --frost: #8fd3ff;
  --bottleneck: #ffb020;
  --convoy: #8ff0c8;
  --figure: #9526c9;
  color-scheme: dark;
}

/* The look's buttons, dialogs and toasts take the colors of the sea at night. */
.page {
  --background: #0a1828;
  --card: var(--panel);
  --popover: #152e47;
  --secondary: #1f3c5a;
  --muted: #1a3450;
  --accent: #27496b;
  --border: var(--panel-edge);
  --muted-foreground: var(--quiet);
}

html, body { background: #0a1828 }

/* The page is only as wide as lets the whole chart fit in the window's height. */
.page {
  max-width: max(62rem, (100dvh - 10.5rem) * 1000 / 660 + 23.5rem);
  margin-inline: auto;
  padding: 0.75rem 1rem 1rem;
  background: none;
}

.page > header {
  display: flex;
  flex-wrap: wrap;
  align-items: center;
  justify-content: space-between;
  gap: 0 0.5rem;
  margin-bottom: 0.75rem;
}

hgroup { display: flex; align-items: baseline; gap: 0 1rem; margin: 0 }
hgroup p { margin: 0; color: var(--quiet); font-weight: 700; white-space: nowrap }
h1 { margin: 0; font-size: clamp(1.05rem, 4.4vw, 1.7rem) }

main {
  display: grid;
  grid-template: auto 1fr / minmax(0, 1fr) 20.5rem;
  gap: 0.65rem 1rem;
}

main:has(> .supplies) { grid-template-rows: auto auto 1fr }

.chart-column, aside { display: flex; flex-direction: column; gap: 0.65rem; min-width: 0 }
.chart-column { grid-area: 1 / 1 / -1 }

.panel {
  padding: 0.75rem 0.9rem;
  border: 1px solid var(--panel-edge);
  border-radius: 12px;
  background: var(--panel);
}

/* A figure says what a move would do to the convoy. No width or cost has its sign or color. */
.figure {
  padding: 0 0.25em;
  border: 1px solid #4a0d68;
  border-radius: 0.25em;
  background: var(--figure);
  color: white;
  font-weight: 700;
  line-height: 1;
  white-space: nowrap;
}

dialog { border: 1px solid var(--panel-edge); background: var(--popover) }
dialog h2 { font: 700 1.6rem / 1.2 var(--font-heading) }
dialog footer { display: flex; justify-content: end; gap: 0.5rem; margin-top: 1rem }

@media (width < 900px) {
  main { display: flex; flex-direction: column }
  .page { padding-inline: 0.5rem }
}

@media (width < 640px) {
  .page > header { margin-bottom: 0.25rem }
  .page > header > * { width: 100%; justify-content: space-between }
}

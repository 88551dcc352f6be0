.supplies {
  display: flex;
  flex-wrap: wrap;
  align-items: center;
  justify-content: space-between;
  gap: 0.25rem;
  padding: 0.4rem 0.6rem;
}

p { margin: 0; font-size: 0.82rem; white-space: nowrap }
b, .stock { color: var(--tone) }
.captain { --tone: var(--captain) }
.frost { --tone: var(--frost) }
.stock, .stock span { display: flex }
.is-spent { color: var(--quiet); opacity: 0.3 }

/* It's as wide as its longer label, so that nothing moves when it's pressed. */
button { flex: none; width: 6.2rem; padding-inline: 0; white-space: nowrap }
button:enabled { color: var(--frost) }
button.is-ready { background: var(--frost); color: var(--background) }

/* Here the chart may be taller than the screen, so this stays in sight above it. */
@media (width < 900px) {
  .supplies { position: sticky; top: 0; z-index: 1 }
}

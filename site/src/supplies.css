.supplies {
  display: flex;
  align-items: center;
  justify-content: space-between;
  gap: 0.5rem;
  padding-block: 0.4rem;
}

p { margin: 0; font-size: 0.82rem; white-space: nowrap }
b, .stock { color: var(--tone) }
.captain { --tone: var(--captain) }
.frost { --tone: var(--frost) }
.stock, .stock span { display: flex }
.is-spent { color: var(--quiet); opacity: 0.3 }

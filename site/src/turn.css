.layers { display: grid; grid-template-columns: 100% }
.panel { grid-area: 1 / 1 }
.spacer { visibility: hidden }

.turn { border-color: var(--tone); background: color-mix(in srgb, var(--tone) 10%, var(--panel)) }
.captain { --tone: var(--captain) }
.frost { --tone: var(--frost) }
.convoy { --tone: var(--convoy) }
h2 { display: flex; align-items: center; gap: 0.5rem; color: var(--tone); font-size: 1.1rem }

.panel > div {
  display: flex;
  align-items: center;
  justify-content: space-between;
  gap: 0.5rem;
  min-height: 2lh;
  margin-top: 0.3rem;
}

button { flex: none }
p { margin: 0 }
.reason { margin-top: 0.3rem }

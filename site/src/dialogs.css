.fleet {
  display: grid;
  grid-template-columns: 5.5rem 1fr;
  align-items: center;
  margin-top: 0.75rem;
  padding: 0.7rem 0.9rem;
  border-radius: 10px;
  background: var(--background);
}

.fleet b { display: block; color: var(--convoy); font: 700 2.2rem / 1.1 var(--font-heading) }
.fleet :is(p, ul) { margin: 0; padding: 0 }
li { display: flex; flex-wrap: wrap; align-items: center; gap: 3px; margin: 0; color: var(--convoy) }
small { width: 1.3rem; line-height: 1.7 }

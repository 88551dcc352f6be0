h2 {
  margin-bottom: 0.3rem;
  color: var(--quiet);
  font-size: 0.72rem;
  letter-spacing: 0.08em;
  text-transform: uppercase;
}

p { margin: 0; color: var(--quiet) }
ul { margin: 0.3rem 0 0; padding: 0; list-style: none }
li { display: grid; align-items: center; gap: 0.4rem; margin: 0; line-height: 1.6 }
li b { text-align: end }

.convoy-size { color: var(--convoy); font: 700 2.4rem / 1.15 var(--font-heading) }
mark { padding: 0; background: none; color: var(--bottleneck); font-weight: 700 }
.forecast ul { min-height: 6.4em }
.forecast li { grid-template-columns: 7.5rem minmax(0, 1fr) 1.5rem }

/* There's one pip for each ship. */
.pips {
  width: min(100%, var(--count) * 13px);
  height: 8px;
  background: linear-gradient(90deg, var(--bottleneck) 78%, transparent 0) 0 / calc(100% / var(--count));
}

/* It keeps its height, so that nothing moves between turns. Half a row shows that there are more. */
.figures div { height: 7.2em; overflow-y: auto; scrollbar-width: thin }
.figures ul { margin: 0 }
.figures li { grid-template-columns: 7.5rem 1fr auto }
.figures small { color: var(--quiet); font-size: inherit }
.figures .figure { padding-block: 0.1em }

.logbook { display: flex; flex: 1; flex-direction: column }

/* The log takes the room that's left, and then scrolls. */
.logbook ul:has(li) { flex: 1 0 6.6rem; contain: size; overflow-y: auto; scrollbar-width: thin }
.logbook li { grid-template-columns: 3.4rem 1fr auto; font-size: 0.82rem }
.logbook :is(small, b) { color: var(--frost) }
.logbook .widen :is(small, b) { color: var(--captain) }

.scores { padding-block: 0.2rem }
.scores :global(:is(th, td)) { height: 2rem; padding: 0 0.3rem; background: none }
.scores :global(td:last-child) { color: var(--convoy); font-weight: 700 }
.scores :global(tr:last-child td) { border: none; box-shadow: none }

h2 { outline: none }
p { margin-block: 0.7rem }
.captain { color: var(--captain) }
.frost { color: var(--frost) }
.convoy { color: var(--convoy) }
.bottleneck { color: var(--bottleneck) }

.legend {
  display: flex;
  flex-wrap: wrap;
  justify-content: center;
  gap: 0.2rem 1.75rem;
  margin: 0;
  padding: 0;
  color: var(--quiet);
  font-size: 0.82rem;
}

li { display: flex; align-items: center; gap: 0.45rem; margin: 0 }
.line { width: 1.8rem; border-top: 3px dashed var(--bottleneck) }
.specks { width: 1.8rem; border-top: 4px dotted var(--convoy) }

.width {
  display: grid;
  place-content: center;
  width: 1.3rem;
  height: 1.3rem;
  border: 2px solid #6f9bbb;
  border-radius: 50%;
  color: white;
  font-weight: 700;
}

.tag {
  padding: 0.15em 0.35em;
  border-radius: 0.5em 0.5em 0.5em 0;
  background: #ffe3dc;
  color: #6e1b12;
  font-weight: 700;
  line-height: 1;
}

.calendar { display: flex; gap: 3px; margin: 0; padding: 0; list-style: none }

li {
  display: flex;
  flex: 1;
  align-items: center;
  justify-content: center;
  gap: 0 0.35em;
  height: 2.3rem;
  margin: 0;
  border-radius: 7px;
  background: #1a3450;
  white-space: nowrap;
  transition: background-color 0.4s;
}

.is-sailing { flex: 2.8; background: #174a4c; color: var(--convoy) }
.is-past:not(.is-sailing) { background: #0f2236; color: #7891a7 }
[aria-current="step"] { background: #e9f6fc; color: #0a1828; font-weight: 700 }
.is-sailing[aria-current="step"] { background: var(--convoy) }

@media (width < 1050px) {
  li { flex-wrap: wrap; align-content: center; font-size: min(0.75rem, 3.2vw); line-height: 1.2 }
  b { width: 100%; text-align: center }
}

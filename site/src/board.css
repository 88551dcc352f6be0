.board {
  position: relative;
  aspect-ratio: 1000 / 660;
  container-type: size;
  overflow: hidden;
  border-radius: 14px;
  background: #94c2dc;
  user-select: none;
}

canvas { position: absolute; width: 100%; height: 100%; touch-action: manipulation }
canvas.is-pointing { cursor: pointer }

.place, .marker, .splash {
  position: absolute;
  left: calc(var(--along) * 100%);
  top: calc(var(--across) * 100%);
  translate: -50% -50%;
}

/* A long name is wider than its pool, so it brings its own water. */
.place {
  padding: 0 0.35em;
  border-radius: 1em;
  background: rgb(18 58 92 / 0.9);
  font: italic max(10px, 1.3cqmax) var(--font-heading);
  color: #e9f6fc;
  pointer-events: none;
  transition: opacity 0.4s;
}

.place.is-occupied { opacity: 0 }

.marker {
  display: grid;
  place-items: center;
  width: 1.8em;
  height: 1.8em;
  min-height: 0;
  padding: 0;
  border: 2px solid #6f9bbb;
  border-radius: 50%;
  background: #0d2942;
  color: #e9f6fc;
  font-size: max(12px, 1.55cqmax);
  font-weight: 700;
  line-height: 1;
  cursor: default;
  scroll-margin-top: 4.5rem;
  touch-action: manipulation;
  transition: scale 0.15s, background-color 0.2s, border-radius 0.2s;
}

.marker.is-locked { border-color: #5fb4e0; background: white; color: #256d9c }
.marker.is-allowed { border-color: white; color: white; scale: 1.1; cursor: pointer }
.captain .marker.is-allowed { background: #d23422; scale: 1.25; animation: beckon 1.8s infinite }
.captain .marker.costs-coal { background: #0d2942; scale: 1; animation: none }
.frost .marker.is-allowed { background: #1670d0 }
.marker.is-lockable { border-radius: 22% }
.marker.in-bottleneck { border-color: var(--bottleneck); border-width: 3px }
.board .marker.is-allowed.is-previewed { scale: 1.5 }
.marker:focus-visible { outline: 3px solid #0b1a2b; outline-offset: 1px }

.cost {
  position: absolute;
  inset: auto auto 55% 78%;
  padding: 0.1em 0.3em;
  border: 1px solid #8c2a20;
  border-radius: 0.5em 0.5em 0.5em 0;
  background: #ffe3dc;
  color: #6e1b12;
  font-size: max(10px, 0.8em);
  line-height: 1;
}

/* On a small chart this tucks in under the width, to keep clear of the next channel's cost. */
.figure {
  position: absolute;
  top: calc(50% + 1.35cqmax);
  left: 50%;
  translate: -50%;
  font-size: clamp(10px, 2cqmax, 0.95em);
  transform-origin: top;
}

/* A free channel's number is enlarged, but not its figure. */
.captain .marker:not(.costs-coal) .figure { scale: 0.8 }

@keyframes beckon {
  from { box-shadow: 0 0 0 0 rgb(224 64 47 / 0.6) }
  to { box-shadow: 0 0 0 0.7em transparent }
}

.splash {
  padding: 0 0.45em;
  border-radius: 1em;
  background: white;
  box-shadow: 0 2px 8px rgb(10 24 40 / 0.4);
  color: #1670d0;
  font-size: max(14px, 2cqmax);
  font-weight: 700;
  white-space: nowrap;
  opacity: 0;
  pointer-events: none;
  animation: rise 2.4s ease-out;
}

.splash.widen { color: #d23422 }

@keyframes rise {
  10%, 75% { opacity: 1 }
  25%, to { transform: translateY(-1.7em) }
}

/* This stands in for the forecast, where that's too far down the page to see. */
.tally {
  position: absolute;
  inset: auto 0.4rem 0.4rem auto;
  margin: 0;
  padding: 0.1rem 0.6rem;
  border-radius: 1rem;
  background: var(--background);
  font-size: 0.85rem;
}

.tally b { color: var(--convoy) }

@media (width >= 900px) {
  .tally { display: none }
}

@media (prefers-reduced-motion: reduce) {
  .captain .marker.is-allowed { animation: none }
  .splash { animation-timing-function: step-start }
}

/* On a phone the chart is turned, with the harbor at the top. The canvas goes by its own shape. */
@media (width < 640px) and (orientation: portrait) {
  .board { aspect-ratio: 660 / 1000 }
  .place, .marker, .splash { left: calc(var(--across) * 100%); top: calc(var(--along) * 100%) }
}

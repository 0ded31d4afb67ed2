.controls { display: grid; gap: 0.5rem; max-width: 46rem; margin: 0 auto }

.verdict {
  display: flex;
  align-items: center;
  gap: 0.5rem;
  margin: 0;
  font-size: 1.05rem;
  font-weight: 600;
  color: #b8f0c9;
}

.verdict.is-mixed, .is-mixed span { color: #ffb4a6; font-weight: 600 }

.lit-sheet {
  display: grid;
  grid-template-columns: minmax(0, 5fr) minmax(0, 3fr);
  gap: 1rem;
  max-width: 46rem;
  margin: 1.5rem auto 2.5rem;
}

.glass {
  position: relative;
  align-self: start;
  isolation: isolate;
  box-shadow: 0 0 2.5rem 0.25rem rgb(255 238 184 / 0.45);
}

.glass::after {
  content: "";
  background: radial-gradient(#fffdf3 30%, #fbebbc);
  mix-blend-mode: multiply;
}

.glass::after, .through, .clashes { position: absolute; inset: 0; pointer-events: none }

/* From the front, a back is seen mirrored about the edge that the printer flipped it on. */
.through { opacity: 0.33; mix-blend-mode: multiply; transition: scale 0.6s }
.through[data-flip="long_edge"] { scale: -1 1 }
.through[data-flip="short_edge"] { scale: 1 -1 }
.clashes rect { fill: rgb(226 45 20 / 0.25); stroke: #d92d14; stroke-width: 0.8 }

ul { display: flex; flex-direction: column; gap: 0.3rem; margin: 0; padding: 0; list-style: none }

li {
  display: grid;
  flex-basis: 0;
  align-content: center;
  gap: 0.15rem;
  padding-inline-start: 0.8rem;
  border-inline-start: 3px solid var(--hue);
  overflow-wrap: anywhere;
}

li b { color: var(--hue) }

@media (prefers-reduced-motion: reduce) { .through { transition: none } }

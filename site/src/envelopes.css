.hint { margin: 0 0 1.25rem; color: #b9cdc4 }
.envelopes { columns: 14rem 3; column-gap: 1.5rem }
.envelope { break-inside: avoid; padding-bottom: 1.75rem }

.contents {
  display: grid;
  gap: 0.6rem;
  padding: 0.5rem 0.6rem 0.4rem;
  perspective: 70rem;
  background: linear-gradient(to top, #a98849 3rem, transparent 0);
}

/* The envelope's mouth is cut in a shallow V, and overlaps the last piece's bottom margin. */
.pocket {
  position: relative;
  margin-top: -0.8rem;
  padding: 1.6rem 1rem 0.8rem;
  text-align: center;
  overflow-wrap: anywhere;
  color: #33270f;
  background: linear-gradient(#e2c690, #d3b276);
  border-radius: 0 0 0.4rem 0.4rem;
  clip-path: polygon(0 0, 50% 0.75rem, 100% 0, 100% 100%, 0 100%);
}

.pocket h3 { margin: 0; font-size: 1.2rem; color: inherit }
.pocket p { margin: 0.1rem 0 0; font-size: 0.85rem }

.piece {
  display: grid;
  grid-template-columns: 100%;
  width: 100%;
  height: auto;
  padding: 0;
  background: none;
  transform-style: preserve-3d;
  transition: transform 0.6s;
  animation: arrive 0.7s ease-out;
}

.piece[aria-pressed="true"] { transform: rotateY(180deg) }

.piece > svg {
  grid-area: 1 / 1;
  width: 100%;
  height: auto;
  background: #fff;
  box-shadow: 0 3px 10px rgb(0 0 0 / 0.35);
  backface-visibility: hidden;
}

.piece > [data-side="back"] { transform: rotateY(180deg) }

@keyframes arrive { from { opacity: 0; translate: 0 -2.5rem; rotate: -3deg } }
@media (prefers-reduced-motion: reduce) { .piece { transition: none; animation: none } }

/* It's as wide as it can be with the whole of an A4 page in sight. */
.close-up {
  width: max(20rem, (100dvh - 7rem) * 210 / 297);
  max-width: 96vw;
  max-height: 98dvh;
  padding: 0.4rem 0.6rem 0.6rem;
  background: var(--muted);
}

header { display: flex; align-items: center; gap: 0.2rem; margin: 0 0 0.4rem }
h2 { flex: 1; margin: 0 0.4rem; font-size: 1.15rem }

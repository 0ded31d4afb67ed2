.choices, .withdrawals {
  display: grid;
  grid-template-columns: minmax(0, 1fr);
  gap: 0.6rem;
  padding: 0.75rem 0.9rem;
  border: 1px solid var(--border);
  border-radius: var(--radius);
  background: var(--card);
  overflow-wrap: anywhere;
}

:is(.choices, .withdrawals) > button { justify-self: start }
.standing { margin: 0; color: var(--muted-foreground) }
.withdrawals ul { display: grid; gap: 0.4rem; margin: 0; padding: 0; list-style: none }

.withdrawals li {
  display: grid;
  grid-template-columns: minmax(0, 1fr) auto;
  align-items: center;
  gap: 0.5rem;
}

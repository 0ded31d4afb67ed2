.paper { display: grid; grid-template-columns: 7.5rem minmax(0, 1fr); gap: 0.6rem }
.checklist { display: grid; gap: 0.35rem; margin: 0; padding-inline-start: 1.3rem }

.order {
  display: grid;
  grid-template-columns: minmax(0, 1fr) auto auto;
  align-items: end;
  gap: 0.5rem;
}

.order button { align-self: end }
.order small { grid-column: 1 / -1; color: var(--muted-foreground) }

.problems {
  padding: 0.75rem 0.9rem;
  border: 1px solid light-dark(#dfb458, #80631f);
  border-radius: var(--radius);
  background: light-dark(#fdf4dc, #33290f);
}

.problems ul { display: grid; gap: 0.3rem; margin: 0.4rem 0 0; padding: 0; list-style: none }
.problems button { text-align: start; white-space: normal; overflow-wrap: anywhere }

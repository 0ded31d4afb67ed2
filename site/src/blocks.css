.block { flex: 1; min-width: 0 }

.summary {
  display: flex;
  align-items: center;
  gap: 0.7rem;
  width: 100%;
  padding: 0.35rem 0.25rem;
  text-align: start;
}

.about {
  display: grid;
  flex: 1;
  min-width: 0;
  gap: 0.1rem;
  overflow-wrap: anywhere;
  white-space: normal;
}

.about small:not(.warning) { color: var(--muted-foreground) }

.fields {
  display: grid;
  grid-template-columns: minmax(0, 1fr);
  gap: 0.85rem;
  padding: 0.75rem 0.25rem 0.25rem;
}

footer { display: flex; justify-content: end }

.title input { height: 2.7rem; padding-inline: 0.7rem; font: 700 1.35rem var(--font-heading) }

.notice {
  display: flex;
  align-items: center;
  gap: 0.75rem;
  margin: 0.5rem 0 0;
  color: var(--muted-foreground);
}

.notice button { flex: none }

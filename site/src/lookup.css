.code {
  font: 600 1.15rem ui-monospace, Menlo, Consolas, "Liberation Mono", monospace;
  letter-spacing: 0.08em;
  text-transform: uppercase;
}

.finding:has(p) {
  padding: 0.75rem 0.9rem;
  border: 1px solid var(--border);
  border-radius: var(--radius);
  background: var(--card);
  overflow-wrap: anywhere;
}

.finding p { margin: 0 }
.finding ul { margin: 0.5rem 0 0; padding-inline-start: 1.2rem }
.finding ul + p { margin-top: 0.5rem }

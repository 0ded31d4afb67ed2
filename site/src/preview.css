.mat {
  --grid: rgb(255 255 255 / 0.055);
  display: flex;
  flex-direction: column;
  height: 100%;
  color: #eef3ec;
  background:
    linear-gradient(var(--grid) 1px, transparent 1px) 0 0 / 28px 28px,
    linear-gradient(90deg, var(--grid) 1px, transparent 1px) 0 0 / 28px 28px,
    #1e3b35;
}

.mat > header {
  display: flex;
  flex-wrap: wrap;
  align-items: center;
  justify-content: space-between;
  gap: 0 1rem;
  padding: 0 1.5rem;
  background: #172e29;
}

.mat > header :global([role="tablist"]) { margin: 0; border: 0; box-shadow: none }
.figures { margin: 0.5rem 0; font-size: 0.85rem; color: #b9cdc4 }
.spread { flex: 1; margin: 0; overflow-y: auto; padding: 1rem 1.5rem 2rem }

/* Each sheet is a column, with its front above its back. */
.sheets {
  display: grid;
  grid-template-columns: repeat(auto-fill, minmax(max(13rem, 30%), 1fr));
  gap: 1.5rem 1.25rem;
}

.sheet { display: grid; grid-row: span 3; grid-template-rows: subgrid; gap: 0.5rem; margin: 0 }
figcaption { color: #b9cdc4; font-size: 0.85rem }
figcaption b { color: #fff; margin-inline-end: 0.25rem }
.side { display: block; width: 100%; height: auto; padding: 0; background: none; cursor: zoom-in }
.side :global(.page) { height: auto; border-radius: 2px; box-shadow: 0 6px 18px rgb(0 0 0 / 0.35) }

.side small {
  display: block;
  margin-top: 0.25rem;
  text-align: center;
  text-transform: capitalize;
  color: #b9cdc4;
}

/* On a phone, a front and its back go side by side. */
@media (max-width: 36rem) {
  .mat > header, .spread { padding-inline: 0.9rem }
  .sheets { grid-template-columns: 1fr }
  .sheet { grid-row: auto; grid-template: none / 1fr 1fr }
  figcaption { grid-column: 1 / -1 }
}

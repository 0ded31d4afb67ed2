@import "stet/look";

@palette { color: #1f6b57; gray: warm }

:root {
  --font-heading: "Iowan Old Style", "Palatino Linotype", Palatino, Georgia, "Liberation Serif", serif;
}

/* The custodians' colors. White text can be read on each one's light-mode shade. */
[data-hue="0"] { --hue: light-dark(#45443f, #b9b7ae) }
[data-hue="1"] { --hue: light-dark(#b2431f, #f39a78) }
[data-hue="2"] { --hue: light-dark(#6d3f9c, #c5a3ec) }
[data-hue="3"] { --hue: light-dark(#0f6a94, #79c4e8) }
[data-hue="4"] { --hue: light-dark(#43741b, #a2d374) }
[data-hue="5"] { --hue: light-dark(#a82a66, #f294c0) }
[data-hue="6"] { --hue: light-dark(#86620a, #e3c064) }

/* The frame. On a wide screen the editor and the preview each scroll by themselves. */
.top-bar {
  display: flex;
  align-items: center;
  gap: 0.35rem;
  padding: 0.5rem 1rem;
  border-bottom: 1px solid var(--border);
}

.top-bar h1 {
  display: flex;
  flex: 1;
  align-items: center;
  gap: 0.6rem;
  margin: 0;
  font-size: 1.3rem;
  line-height: 1.1;
}

.top-bar img { width: 1.9rem }
.editor { display: flex; flex-direction: column; height: 100%; background: var(--muted) }

.editor-panel {
  margin: 0;
  display: flex;
  flex: 1;
  flex-direction: column;
  gap: 0.85rem;
  overflow-y: auto;
  padding: 1rem 1.1rem 2rem;
}

.editor > [role="tablist"] {
  flex: none;
  margin: 0;
  padding-inline: 1.1rem;
  background: var(--background);
}

.editor-panel > * { flex: none }
.editor-panel h2 { margin: 0.75rem 0 -0.35rem; font-size: 1.2rem }

@media (max-width: 30rem) {
  .top-bar { gap: 0; padding-inline: 0.6rem }
  .top-bar h1 { font-size: 1.05rem }

  /* The six tabs share a line at 360 pixels, and wrap if there's less room or the text is larger. */
  .editor > [role="tablist"] {
    flex-wrap: wrap;
    justify-content: space-between;
    gap: 0 0.3rem;
    padding-inline: 0.6rem;
  }

  .editor [role="tab"] { gap: 0.15rem; font-size: 0.78rem }
  .editor [role="tab"] .badge { padding-inline: 0.2rem; font-size: 0.7rem }
  .editor-panel { padding-inline: 0.75rem }
}

@media (min-width: 56rem) {
  .app { display: grid; grid-template: auto minmax(0, 1fr) / minmax(0, 1fr); height: 100dvh }
}

/* On a narrow screen the preview goes below the editor, and the whole page scrolls. */
@media not all and (min-width: 56rem) {
  .app main .panes, .app main .panes > .pane { display: contents }
  .app main .panes > .panes-divider { display: none }
}

/* Parts that several screens share. */
.lead { margin: 0; color: var(--muted-foreground) }
dialog { overflow-wrap: anywhere }
.add { border: 1px dashed var(--input); background: none; box-shadow: none }

.part-letter {
  display: inline-grid;
  flex: none;
  place-items: center;
  min-width: 2rem;
  height: 2rem;
  border-radius: 0.4rem;
  background: var(--hue);
  color: light-dark(#fff, #1b1b19);
  font-weight: 700;
}

.choose-or-add {
  display: grid;
  grid-template-columns: minmax(0, 1fr) auto;
  align-items: end;
  gap: 0.4rem;
}

/* A purpose or a custodian, in its list. */
.entry {
  display: grid;
  gap: 0.4rem;
  padding: 0.7rem 0.7rem 0.3rem;
  border: 1px solid var(--border);
  border-radius: var(--radius);
  background: var(--card);
}

.entry[data-hue] { border-inline-start: 0.4rem solid var(--hue) }
.entry input { font-weight: 600 }
.entry textarea { min-height: 0; resize: none }
.entry footer { display: flex; align-items: center; gap: 0.5rem }
.entry small { flex: 1; min-width: 0; color: var(--muted-foreground); overflow-wrap: anywhere }

/* The rows of extra/sortable. */
.blocks, .questions { display: grid; grid-template-columns: minmax(0, 1fr); gap: 0.6rem }
.blocks > li, .questions > li { align-items: start }
.blocks > li > button { margin-top: 0.6rem }
.questions > li { padding: 0.5rem 0.5rem 0.5rem 0.1rem; gap: 0.1rem; background: var(--background) }

@page a4 { size: A4; margin: 0 }
@page letter { size: letter; margin: 0 }

@page list {
  margin: 15mm;
  @bottom-center { content: counter(page) " / " counter(pages); font: 9pt sans-serif }
}

@media print {
  html, body { margin: 0; padding: 0; background: #fff }
  .app { display: none }
}

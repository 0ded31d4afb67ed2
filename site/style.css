@import "stet/look";

@palette { color: #1f6b57; gray: warm }

:root { --font-heading: "Iowan Old Style", "Palatino Linotype", Palatino, Georgia, "Liberation Serif", serif }

/* The custodians' colors. White text can be read on each one's light-mode shade. */
[data-hue="0"] { --hue: light-dark(#45443f, #b9b7ae) }
[data-hue="1"] { --hue: light-dark(#b2431f, #f39a78) }
[data-hue="2"] { --hue: light-dark(#6d3f9c, #c5a3ec) }
[data-hue="3"] { --hue: light-dark(#0f6a94, #79c4e8) }
[data-hue="4"] { --hue: light-dark(#43741b, #a2d374) }
[data-hue="5"] { --hue: light-dark(#a82a66, #f294c0) }
[data-hue="6"] { --hue: light-dark(#86620a, #e3c064) }

/* The frame. On a wide screen the editor and the preview each scroll by themselves. */
.top-bar { display: flex; align-items: center; gap: 0.35rem; padding: 0.5rem 1rem; border-bottom: 1px solid var(--border) }
.top-bar h1 { display: flex; flex: 1; align-items: center; gap: 0.6rem; margin: 0; font-size: 1.3rem; line-height: 1.1 }
.top-bar img { width: 1.9rem }
.editor { display: flex; flex-direction: column; height: 100%; background: var(--muted) }
.editor-panel { display: flex; flex: 1; flex-direction: column; gap: 0.85rem; overflow-y: auto; padding: 1rem 1.1rem 2rem }
.editor-panel > * { flex: none }

@media (min-width: 56rem) {
  .app { display: grid; grid-template: auto minmax(0, 1fr) / minmax(0, 1fr); height: 100dvh }
}

/* Parts that several screens share. */
.lead { margin: 0; color: var(--muted-foreground) }
.add { border: 1px dashed var(--input); background: none; box-shadow: none }
.part-letter {
  display: inline-grid; flex: none; place-items: center; min-width: 2rem; height: 2rem; border-radius: 0.4rem;
  background: var(--hue); color: light-dark(#fff, #1b1b19); font-weight: 700;
}

/* The rows of extra/sortable. */
.blocks, .questions { display: grid; grid-template-columns: minmax(0, 1fr); gap: 0.6rem }
.blocks > li, .questions > li { align-items: start }
.blocks > li > button { margin-top: 0.6rem }
.questions > li { padding: 0.5rem 0.5rem 0.5rem 0.1rem; gap: 0.1rem; background: var(--background) }

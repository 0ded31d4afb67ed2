/* Paper is white in dark mode too. These fonts have the widths that rules/lettering goes by. */
.page { display: block; width: 100%; background: #fff; color-scheme: light }
.page, .face { font-family: Helvetica, Arial, "Liberation Sans", Arimo, sans-serif; fill: #1b1b19 }

.face {
  overflow: hidden;
  color-scheme: light;
  font-kerning: none;
  text-rendering: geometricPrecision;
}

.bold, .letter, .code, .purpose-number { font-weight: 700 }
.band, .tinted, [data-style="heading"] { fill: var(--hue) }
.letter { fill: #fff }
.letter, .code, .code-name, .purpose-number { text-anchor: middle }
.detail, .code-name, .cut-name, .pointer, [data-style="note"] { fill: #4c4c48 }
.pointer { text-anchor: end; font-style: italic }
.code { font-family: Menlo, Consolas, "Liberation Mono", monospace }

.code-box, .tick-box, .ring, .rule { fill: none; stroke: #1b1b19; stroke-width: 0.3 }
.rule { stroke: #8b8b85; stroke-width: 0.2 }
.cut { stroke: #1b1b19; stroke-width: 0.35; stroke-dasharray: 2.5 1.8 }

@import "stet/look";

@palette { color: #1f6b57; gray: warm }

:root { --font-heading: "Iowan Old Style", "Palatino Linotype", Palatino, Georgia, "Liberation Serif", serif }

/* The custodians' colors. White text can be read on each one's light-mode shade. */
[data-hue="0"] { --hue: light-dark(#45443f, #b9b7ae) }
[data-hue="1"] { --hue: light-dark(#b2431f, #f39a78) }
[data-hue="2"] { --hue: light-dark(#6d3f9c, #c5a3ec) }
[data-hue="3"] { --hue: light-dark(#0f6a94, #79c4e8) }
[data-hue="4"] { --hue: light-dark(#43741b, #a2d374) }
[data-hue="5"] { --hue: light-dark(#a82a66, #f294c0) }
[data-hue="6"] { --hue: light-dark(#86620a, #e3c064) }

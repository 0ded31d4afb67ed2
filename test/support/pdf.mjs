// Reads the text of each page of a PDF that Chromium has made, without its spaces.
import zlib from "node:zlib";

export function pageTexts(base64) {
  const objects = new Map([...atob(base64).matchAll(/(\d+) 0 obj\n(.*?)\nendobj/gs)].map(([, id, body]) => [id, body]));
  const linked = (body, name) => objects.get(body.match(new RegExp(`/${name} (\\d+) 0 R`))[1]);
  const stream = (body) => zlib.inflateSync(Buffer.from(body.match(/stream\n(.*)\nendstream/s)[1], "latin1")).toString("latin1");
  const text = (hex) => String.fromCharCode(...hex.match(/..../g).map((unit) => parseInt(unit, 16)));

  // Each font says which characters its glyphs stand for, one at a time or in ranges.
  const glyphsOf = (font) => {
    const glyphs = new Map();
    for (const [, first, last, to] of stream(linked(font, "ToUnicode")).matchAll(/^<(\w+)>(?: <(\w+)>)? <(\w+)>$/gm)) {
      const from = parseInt(first, 16);
      glyphs.set(from, text(to.padStart(4, "0")));
      for (let glyph = from + 1; glyph <= parseInt(last, 16); glyph++) {
        glyphs.set(glyph, String.fromCharCode(parseInt(to, 16) + glyph - from));
      }
    }
    return glyphs;
  };

  return [...objects.values()].filter((body) => /\/Type \/Page\b/.test(body)).map((page) => {
    const fonts = new Map();
    let glyphs, found = "";
    for (const [, font, hex] of stream(linked(page, "Contents")).matchAll(/\/(F\d+) [\d.]+ Tf|<(\w+)> Tj/g)) {
      if (font && !fonts.has(font)) fonts.set(font, glyphsOf(linked(page, font)));
      if (font) glyphs = fonts.get(font);
      else for (const glyph of hex.match(/..../g) ?? []) found += glyphs.get(parseInt(glyph, 16));
    }
    return found.replace(/\s/g, "");
  });
}

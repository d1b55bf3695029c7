// Reads the text of a PDF that Chromium wrote. It knows only the parts of the format that Chromium uses.
import { inflateSync } from "node:zlib";

// The text of each page, in the order drawn.
export function pageTexts(bytes) {
  const file = bytes.toString("latin1");
  const offsets = [...file.slice(file.lastIndexOf("\nxref")).matchAll(/^(\d{10}) \d{5} [nf]/gm)].map((it) => +it[1]);
  const dictionary = (number) => file.slice(offsets[number]).match(/^[^]*?(?= stream\n|endobj)/)[0];
  const stream = (number) => {
    const start = offsets[number] + dictionary(number).length + " stream\n".length;
    const length = +dictionary(number).match(/\/Length (\d+)/)[1];
    return inflateSync(bytes.subarray(start, start + length)).toString("latin1");
  };

  const pagesUnder = (number) => {
    const kids = dictionary(number).match(/\/Kids \[(.*?)\]/s);
    return kids ? [...kids[1].matchAll(/(\d+) 0 R/g)].flatMap((it) => pagesUnder(+it[1])) : [dictionary(number)];
  };

  return pagesUnder(reference(dictionary(reference(file, "Root")), "Pages")).map((page) => {
    const fontNamed = (name) => {
      const font = dictionary(reference(page, name));
      return { digits: font.includes("/Type0") ? 4 : 2, letters: lettersOf(stream(reference(font, "ToUnicode"))) };
    };
    return textOf(stream(reference(page, "Contents")), fontNamed);
  });
}

const reference = (dictionary, key) => +dictionary.match(new RegExp(`/${key} (\\d+) 0 R`))[1];

const fromHex = (hex) => parseInt(hex, 16);

// A font's map from its glyphs' numbers to text.
function lettersOf(map) {
  const letters = [];
  for (const line of map.slice(map.indexOf("endcodespacerange")).split("\n")) {
    const [glyph, ...rest] = [...line.matchAll(/<(\w+)>/g)].map((it) => it[1]);
    if (rest.length === 1) letters[fromHex(glyph)] = String.fromCharCode(...rest[0].match(/.{4}/g).map(fromHex));
    if (rest.length === 2) {
      const [first, last, letter] = [glyph, ...rest].map(fromHex);
      for (let at = first; at <= last; at++) letters[at] = String.fromCharCode(letter + at - first);
    }
  }
  return letters;
}

function textOf(content, fontNamed) {
  let text = "", font;
  for (const [, name, glyphs] of content.matchAll(/\/(F\d+) [\d.]+ Tf|<(\w+)> Tj/g)) {
    if (name) font = fontNamed(name);
    else for (const glyph of glyphs.match(new RegExp(`.{${font.digits}}`, "g"))) text += font.letters[fromHex(glyph)];
  }
  return text;
}

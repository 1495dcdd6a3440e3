// Reads where the text is in a PDF that Chromium has written. It knows no other program's PDFs.
import { inflateSync } from "node:zlib";

// Returns the pieces of text in the order that they're drawn. Each has its sheet, and its box in
// points from that sheet's top left corner.
export function readPieces(bytes) {
  const file = bytes.toString("latin1");
  const objects = new Map([...file.matchAll(/(\d+) 0 obj\n(.*?)\nendobj/gs)].map((it) => [it[1], it[2]]));
  const follow = (object, key) => objects.get(object.match(`/${key} \\[?(\\d+) 0 R`)[1]);
  const sheets = [...objects.values()].filter((it) => it.startsWith("<</Type /Page\n"));
  return sheets.flatMap((sheet, number) => {
    const fonts = new Map([...sheet.matchAll(/(\/F\d+) (\d+) 0 R/g)].map(([, name, id]) => {
      const font = objects.get(id);
      const letters = readLetters(streamOf(follow(font, "ToUnicode")));
      return [name, { letters, widthOf: readWidths(follow(font, "DescendantFonts")) }];
    }));

    const height = Number(sheet.match(/MediaBox \[0 0 \S+ (\S+)\]/)[1]);
    return readSheet(streamOf(follow(sheet, "Contents")), fonts, height)
      .filter((it) => it.text.trim() !== "")
      .map((it) => ({ ...it, sheet: number }));
  });
}

function streamOf(object) {
  const packed = object.match(/stream\n(.*)\nendstream$/s)[1];
  return inflateSync(Buffer.from(packed, "latin1")).toString("latin1");
}

const codes = (hex) => hex.match(/..../g).map((it) => parseInt(it, 16));

// A line gives the text of one glyph, or the first letter of a range of glyphs.
function readLetters(table) {
  const letters = new Map();
  for (const [, first, last, text] of table.matchAll(/^<(\w+)>(?: <(\w+)>)? <(\w+)>$/gm)) {
    for (let step = 0; codes(first)[0] + step <= codes(last ?? first)[0]; step++) {
      letters.set(codes(first)[0] + step, String.fromCharCode(...codes(text).map((it) => it + step)));
    }
  }

  return letters;
}

// An entry is either "first [width width …]" or "first last width", in thousandths of the size.
function readWidths(font) {
  const widths = new Map();
  const entries = (font.match(/\/W \[(.*)\]/)?.[1] ?? "").matchAll(/(\d+) (?:\[(.*?)\]|(\d+) (\S+))/g);
  for (const [, first, list, last, width] of entries) {
    const run = list?.split(" ") ?? Array(last - first + 1).fill(width);
    run.forEach((it, i) => widths.set(Number(first) + i, it));
  }

  return (glyph) => (widths.get(glyph) ?? font.match(/\/DW (\d+)/)[1]) / 1000;
}

// Nothing on this page is turned, so a transform only scales and shifts.
function readSheet(commands, fonts, height) {
  const pieces = [], saved = [];
  let view = { scaleX: 1, scaleY: -1, x: 0, y: height }, font, size, x, y;
  for (const [, operands, command] of commands.matchAll(/(.*?) ?\b(q|Q|cm|BT|Tf|Tm|Td|Tj)\b/g)) {
    const words = operands.trim().split(" "), numbers = words.map(Number);
    const place = (x, y) => [view.x + x * view.scaleX, view.y + y * view.scaleY];
    if (command === "q") saved.push(view);
    if (command === "Q") view = saved.pop();
    if (command === "cm") {
      const [x, y] = place(numbers[4], numbers[5]);
      view = { scaleX: view.scaleX * numbers[0], scaleY: view.scaleY * numbers[3], x, y };
    }

    if (command === "BT") pieces.push({ text: "" });
    if (command === "Tf") [font, size] = [fonts.get(words[0]), numbers[1]];
    if (command === "Tm") [x, y] = numbers.slice(4);
    if (command === "Td") [x, y] = [x + numbers[0], y - numbers[1]];
    if (command === "Tj") {
      const piece = pieces.at(-1), glyphs = codes(words[0].slice(1, -1));
      const width = glyphs.reduce((sum, it) => sum + font.widthOf(it) * size, 0);
      piece.text += glyphs.map((it) => font.letters.get(it)).join("").normalize("NFKC");
      if (piece.left === undefined) [piece.left, piece.top] = place(x, y - 0.75 * size);
      [piece.right, piece.bottom] = place(x + width, y + 0.2 * size);
    }
  }

  return pieces;
}

// Reads the text out of a PDF that Chromium printed, with its size and whatever hides it.
import zlib from "node:zlib";

// Returns each sheet's runs of text, in the order that they're drawn.
export function readSheets(pdf) {
  const objects = new Map();
  const pattern = /(\d+) 0 obj\n([^]*?)(?: stream\n([^]*?)\nendstream)?\nendobj/g;
  for (const [, id, head, data] of pdf.toString("latin1").matchAll(pattern)) {
    const packed = head.includes("/FlateDecode") && Buffer.from(data, "latin1");
    const stream = packed ? zlib.inflateSync(packed).toString("latin1") : data;
    objects.set(id, { head, stream });
  }

  const follow = (object, name) =>
    objects.get(object.head.match(new RegExp(`/${name} \\[?(\\d+) 0 R`))?.[1]);
  return [...objects.values()]
    .filter(it => /\/Type \/Page\b/.test(it.head))
    .map(sheet => {
      const runs = [];
      const [width, height] = sheet.head.match(/\/MediaBox \[0 0 (\S+) (\S+)\]/).slice(1);
      const state = { matrix: [1, 0, 0, 1, 0, 0], clip: [0, 0, Number(width), Number(height)] };
      draw(follow(sheet, "Contents").stream, sheet, follow, state, runs);
      return runs;
    });
}

// Returns a glyph's text and its width, as a share of the type's size.
function readFont(font, follow) {
  const texts = new Map(), widths = new Map();
  const number = hex => parseInt(hex, 16);
  const entries = /^<(\w+)> (?:<(\w+)> )?<(\w+)>$/gm;
  const table = follow(font, "ToUnicode").stream.split("endcodespacerange")[1];
  for (const [, first, last, hex] of table.matchAll(entries)) {
    for (let glyph = number(first); glyph <= number(last ?? first); glyph++) {
      const codes = hex.match(/..../g).map(it => number(it) + glyph - number(first));
      texts.set(glyph, String.fromCharCode(...codes));
    }
  }

  const { head } = follow(font, "DescendantFonts");
  const listed = head.match(/\/W \[([^/]*)/)?.[1] ?? "";
  for (const [, first, each, last, all] of listed.matchAll(/(\d+) (?:\[(.*?)\]|(\d+) ([\d.]+))/g)) {
    const values = each?.split(" ") ?? Array(last - first + 1).fill(all);
    values.forEach((width, at) => widths.set(Number(first) + at, Number(width)));
  }

  const usual = Number(head.match(/\/DW ([\d.]+)/)?.[1] ?? 1000);
  return glyph => [texts.get(glyph) ?? "?", (widths.get(glyph) ?? usual) / 1000];
}

const times = ([a, b, c, d, e, f], [g, h, i, j, k, l]) => [
  a * g + b * i, a * h + b * j,
  c * g + d * i, c * h + d * j,
  e * g + f * i + k, e * h + f * j + l,
];

// A box is its left, bottom, right and top.
function boxAround(points, [a, b, c, d, e, f]) {
  const xs = points.map(([x, y]) => a * x + c * y + e);
  const ys = points.map(([x, y]) => b * x + d * y + f);
  return [Math.min(...xs), Math.min(...ys), Math.max(...xs), Math.max(...ys)];
}

const shared = (one, other) => one.map((it, at) => (at < 2 ? Math.max : Math.min)(it, other[at]));

// Half a point either way is only rounding.
function overlap(one, other) {
  const along = at => Math.min(one[at + 2], other[at + 2]) - Math.max(one[at], other[at]);
  return along(0) > 0.5 && along(1) > 0.5;
}

const isWithin = (box, clip) => shared(box, clip).every((it, at) => Math.abs(it - box[at]) <= 0.5);

function draw(stream, owner, follow, start, runs) {
  const saved = [], fonts = new Map();
  let state = { ...start }, operands = [], path = [], line, advance;
  const cover = (box, cause) => {
    for (const run of runs) if (overlap(run.box, box)) run.hiddenBy ??= cause;
  };

  function show(hex) {
    const glyphs = hex.match(/\w{4}/g).map(it => state.font(parseInt(it, 16)));
    const [from, matrix] = [advance, times(line, state.matrix)];
    advance += glyphs.reduce((sum, [, width]) => sum + width * state.size, 0);
    const text = glyphs.map(([it]) => it).join("");
    if (text.trim() == "") return;

    // The box is as tall as a capital, and leaves out the kerning at each end.
    const inset = 0.08 * state.size;
    const box = boxAround([[from + inset, 0], [advance - inset, 0.7 * state.size]], matrix);
    const points = state.size * Math.hypot(matrix[2], matrix[3]);
    cover(shared(box, state.clip), `"${text}"`);
    runs.push({ text, box, points, hiddenBy: isWithin(box, state.clip) ? undefined : "an edge" });
  }

  for (const token of stream.match(/<<[^]*?>>|<\w*>|[^\s[\]<]+/g)) {
    if (!/^[A-Za-z]/.test(token)) {
      operands.push(token);
      continue;
    }

    const numbers = operands.map(Number), name = operands[0]?.slice(1);
    if (token == "q") saved.push({ ...state });
    if (token == "Q") state = saved.pop();
    if (token == "cm") state.matrix = times(numbers, state.matrix);
    if (["m", "l", "c"].includes(token)) path.push(numbers.slice(-2));
    if (token == "re") path.push(numbers, [numbers[0] + numbers[2], numbers[1] + numbers[3]]);
    if (token[0] == "W") state.clip = shared(state.clip, boxAround(path, state.matrix));
    if (token[0] == "f") cover(shared(state.clip, boxAround(path, state.matrix)), "a shape");
    if (["f", "f*", "n", "S"].includes(token)) path = [];
    if (token == "Tm") [line, advance] = [numbers, 0];
    if (token == "Td") [line, advance] = [times([1, 0, 0, 1, ...numbers], line), 0];
    if (token == "Tj") show(operands[0]);
    if (token == "Tf") {
      if (!fonts.has(name)) fonts.set(name, readFont(follow(owner, name), follow));
      [state.font, state.size] = [fonts.get(name), numbers[1]];
    }

    const form = token == "Do" && follow(owner, name);
    if (form && form.head.includes("/Subtype /Form")) draw(form.stream, form, follow, state, runs);
    operands = [];
  }
}

// Prints records from the built page, on A4 and on Letter, and reads the sheets back. A page test
// can turn print styles on, but can't break a printout into sheets. Set SHEETS to a folder to keep
// the PDFs.
import { spawn } from "node:child_process";
import fs from "node:fs";
import http from "node:http";
import os from "node:os";
import path from "node:path";
import { readSheets } from "./pdf.mjs";
import { steps } from "./steps.mjs";

const papers = { A4: [8.27, 11.69], Letter: [8.5, 11] };

export const repeat = (count, make) => Array.from({ length: count }, (_, at) => make(at));

// A tray has a color, a size, its stones and its weight in hundredths, and may be left blank.
export const tray = (stones, weight, more = {}) =>
  ({ color: "Cape", size: "+11", stones, weight, isLogged: true, ...more });
export const parcel = (stones, weight, sorts, reference = "JWA-1") =>
  ({ reference, stones, weight, sorts });

const carats = weight => (weight / 100).toFixed(2);
const figures = it => `${it.stones.toLocaleString("en")} stones · ${it.carats} ct`;
const squeezed = text => text.replace(/\s/g, "");

// Returns a parcel's trays in order, each with its code and the codes of its sources.
function traysOf({ stones, weight, sorts }, number) {
  const code = at => String.fromCharCode(65 + number) + (at || "");
  const trays = [tray(stones, weight, { color: "Mixed", size: "", from: [] })];
  for (const [sources, filled] of sorts) {
    trays.push(...filled.map(it => ({ ...it, from: sources.map(code) })));
  }

  return trays.map((it, at) => ({ ...it, code: code(at), carats: carats(it.weight) }));
}

const mistyped = slip => ({ ...slip, stones: slip.stones + 1 });

async function workThrough(page, shift) {
  const { parcels, sorter = "Naledi", seal = "S", supervisor, note } = shift;
  await page.start(sorter);
  const bench = [];
  for (const [number, { reference, sorts }] of parcels.entries()) {
    const trays = traysOf(parcels[number], number);
    await page.addParcel(reference, supervisor ? mistyped(trays[0]) : trays[0]);
    let next = 1;
    for (const [, filled] of sorts) {
      await page.sort(trays[0].code, trays.slice(next, (next += filled.length)));
    }

    bench.push(...trays.filter(it => !trays.some(other => other.from.includes(it.code))));
  }

  await page.click("Begin weigh-back");
  if (supervisor) await page.handOver(supervisor);
  for (const it of bench) await page.readTray(it, seal + it.code);
  if (supervisor) await page.correctSlipAndSign(parcels[0].stones, note);
  await page.waitFor("Print");
}

function faultsOf(sheets, { parcels, supervisor }) {
  const faults = [];
  for (const [at, runs] of sheets.entries()) {
    for (const { text, points, hiddenBy } of runs) {
      if (points < 7) faults.push(`sheet ${at + 1}: "${text}" is ${points.toFixed(1)} points`);
      if (hiddenBy) faults.push(`sheet ${at + 1}: "${text}" is hidden by ${hiddenBy}`);
    }
  }

  // A table's cells are drawn in order, so a row's text is in one piece.
  const legible = sheets.flat().filter(run => run.points >= 7 && !run.hiddenBy);
  const text = squeezed(legible.map(run => run.text).join(""));
  for (const [number, sorted] of parcels.entries()) {
    const trays = traysOf(sorted, number);
    const whole = figures(trays[0]);
    const lines = trays.map(it => [
      it.code, it.color, it.size, it.from.join("+") || "Issued",
      it.isLogged ? `${it.stones} ${it.carats}` : "– –",
    ].join(" "));

    lines.push(`Issued ${whole} Weighed back ${whole} Difference 0 stones · 0.00 ct`);
    if (supervisor) lines.push(`${figures(mistyped(trays[0]))} Changed to ${whole}`);
    for (const line of lines) {
      if (!text.includes(squeezed(line))) faults.push(`"${line}" can't be read`);
    }
  }

  return faults;
}

function serve(site) {
  const types = { ".html": "text/html", ".js": "text/javascript", ".css": "text/css" };
  const server = http.createServer((request, response) => {
    const { pathname } = new URL(request.url, "http://localhost");
    const file = path.join(site, pathname == "/" ? "index.html" : pathname);
    if (!fs.existsSync(file)) return response.writeHead(404).end();
    response.writeHead(200, { "content-type": types[path.extname(file)] ?? "image/svg+xml" });
    response.end(fs.readFileSync(file));
  });

  return new Promise(done => server.unref().listen(0, "127.0.0.1", () => done(server)));
}

// Returns a function that sends a DevTools command to a new tab.
async function connect(browser) {
  const waiting = new Map();
  let unread = "", count = 0, sessionId;
  browser.stdio[4].setEncoding("utf8").on("data", data => {
    const messages = (unread + data).split("\0");
    unread = messages.pop();
    for (const message of messages.map(it => JSON.parse(it))) waiting.get(message.id)?.(message);
  });

  const send = (method, params = {}) => new Promise((done, fail) => {
    waiting.set(++count, it => (it.error ? fail(new Error(it.error.message)) : done(it.result)));
    browser.stdio[3].write(JSON.stringify({ id: count, method, params, sessionId }) + "\0");
  });

  const { targetId } = await send("Target.createTarget", { url: "about:blank" });
  ({ sessionId } = await send("Target.attachToTarget", { targetId, flatten: true }));
  return send;
}

function launch(profile) {
  const flags = ["--headless", "--remote-debugging-pipe", `--user-data-dir=${profile}`];
  if (process.env.STET_NO_BROWSER_SANDBOX) flags.push("--no-sandbox");
  return spawn(process.env.CHROME_PATH || process.env.CHROME || "chromium", flags, {
    stdio: ["ignore", "ignore", "ignore", "pipe", "pipe"],
    timeout: 600_000,
  });
}

async function checkSheets(send, name, shift) {
  for (const [paper, [paperWidth, paperHeight]] of Object.entries(papers)) {
    const { data } = await send("Page.printToPDF", { paperWidth, paperHeight });
    const pdf = Buffer.from(data, "base64");
    if (process.env.SHEETS) fs.writeFileSync(`${process.env.SHEETS}/${name} ${paper}.pdf`, pdf);
    const sheets = readSheets(pdf);
    const faults = faultsOf(sheets, shift);
    console.log(`${name}, on ${paper}: ${sheets.length} sheets, ${faults.length} faults`);
    for (const fault of faults.slice(0, 5)) console.log(`  ${fault}`);
    if (faults.length > 0) process.exitCode = 1;
  }
}

// Takes each of these named shifts to its record, and fails the script if one prints badly.
export async function checkRecords(shifts) {
  const server = await serve(process.env.SITE);
  const profile = fs.mkdtempSync(path.join(os.tmpdir(), "paper-"));
  const browser = launch(profile);
  const closed = new Promise(done => browser.on("close", done));
  const send = await connect(browser);
  try {
    const page = steps(send, `http://127.0.0.1:${server.address().port}/`);
    for (const [name, shift] of Object.entries(shifts)) {
      await workThrough(page, shift);
      await checkSheets(send, name, shift);
      if (!shift.isZoomedToo) continue;
      await page.click("Zoom in");
      await checkSheets(send, `${name} and zoomed`, shift);
    }
  } finally {
    send("Browser.close");
    await closed;
    server.close();
    fs.rmSync(profile, { recursive: true, force: true, maxRetries: 10 });
  }
}

#!/usr/bin/env node
// Prints the calendar to PDF, and reads the sheets. A page test's print view has no sheets.
// To look at them, set KEEP_PDFS to a folder.
import assert from "node:assert/strict";
import { writeFileSync } from "node:fs";
import { withChromium } from "./chromium.mjs";
import { readPieces } from "./pdf.mjs";

// Their widths and heights, in inches.
const usualPapers = { A4: [8.27, 11.69], Letter: [8.5, 11] };
const otherPapers = { A5: [5.83, 8.27], "A4 sideways": [11.69, 8.27], Legal: [8.5, 14] };

// A garden as the page saves it, with the small garden's radio.
function garden(sensors, trips = []) {
  return {
    sensors: sensors.map(({ name, relay = 0, minutes, battery, mah, percent = 100, isOff }, i) => ({
      stet_version: 2,
      id: i + 1,
      name,
      relay,
      interval_minutes: minutes,
      battery,
      capacity_mah: mah,
      charge_nah: mah * percent * 10_000,
      is_off: isOff,
    })),
    links: sensors.map(({ relay = 0, quality }, i) => [
      { low: relay, high: i + 1 },
      { quality, is_working: true },
    ]),
    date: "2027-03-01",
    radio: { send_uah: 10, receive_uah: 5, sleep_ua: 10 },
    routine: { change_day: "saturday", spare_days: 7 },
    trips,
  };
}

const summerTrip = { first: "2027-07-01", last: "2027-08-31" };

const smallSensors = [
  { name: "Shed", minutes: 60, battery: "other", mah: 400, quality: 80 },
  { name: "Vine", relay: 1, minutes: 30, battery: "other", mah: 200, quality: 50 },
  { name: "Fern", relay: 2, minutes: 10, battery: "aaa", mah: 1000, quality: 100 },
  { name: "Pond", minutes: 120, battery: "cr2450", mah: 600, quality: 100 },
];

const tomatoBeds = Array.from({ length: 30 }, (_, i) => i + 1).map((n) => ({
  name: `Tomato bed ${n}`,
  minutes: 2 + (n % 5),
  battery: "cr2032",
  mah: 220,
  percent: 30 + n,
  quality: 60 + n,
}));

// These move the ends of the sheets about. Their months run from empty to several sheets long, and
// their names and warnings from one line to many.
function drawnCase(seed) {
  let state = seed;
  const below = (limit) => (state = (state * 48_271) % 2_147_483_647) % limit;
  const count = [1, 3, 6, 12, 25, 60][seed % 6];
  const sensors = Array.from({ length: count }, (_, i) => ({
    name: `${["Bed", "Cold frame", "Seed trays by the north wall", "Chrysanthemum".repeat(3)][below(4)]} ${i}`,
    relay: below(3) === 0 ? below(i + 1) : 0,
    minutes: 2 + below(30),
    battery: ["cr2032", "aaa", "other"][below(3)],
    mah: 100 + below(300),
    percent: below(101),
    quality: 50 + below(51),
    isOff: i % 8 === 1,
  }));

  const [name, size] = Object.entries(otherPapers)[below(3)];
  return {
    title: `garden ${seed}`,
    garden: garden(sensors, below(2) === 0 ? [summerTrip] : []),
    papers: { ...usualPapers, [name]: size },
  };
}

// With no garden, the page shows the example.
const cases = [
  { title: "the example", cost: "11 rounds and 15 batteries" },
  { title: "a trip", garden: garden(smallSensors, [summerTrip]), cost: "12 rounds and 13 batteries" },
  { title: "30 sensors", garden: garden(tomatoBeds), cost: "421 batteries" },
  ...Array.from({ length: 12 }, (_, i) => drawnCase(i + 1)),
];

async function openCalendar(tab, saved) {
  await tab.run((it) => {
    localStorage.clear();
    if (it) localStorage.setItem("greenhouse-network", JSON.stringify(it));
    document.querySelector("main").remove();
  }, saved);

  await tab.load();
  await tab.run(() => document.querySelector("[role=tab]:last-of-type").click());
  await tab.waitFor(".year");
}

const textsOf = (tab, selector) =>
  tab.run((it) => [...document.querySelectorAll(it)].map((found) => found.textContent), selector);

// Lines break in other places on paper.
const unspaced = (text) => text.replace(/\s/g, "");
const joined = (pieces) => unspaced(pieces.map((it) => it.text).join(""));

const isAbove = (one, other) =>
  one.sheet < other.sheet || (one.sheet === other.sheet && one.bottom <= other.top);

// Neighbors on a line may touch.
const overlaps = (one, other) =>
  !isAbove(one, other) && !isAbove(other, one)
    && Math.min(one.right, other.right) - Math.max(one.left, other.left) > 1;

async function checkSheets(tab, pieces) {
  for (const [i, piece] of pieces.entries()) {
    const under = pieces.find((it, k) => k < i && overlaps(it, piece));
    assert(!under, `"${piece.text}" is printed over "${under?.text}"`);
  }

  const [footnote] = await textsOf(tab, ".year + p");
  const footnoteStart = pieces.findLastIndex((_, i) => joined(pieces.slice(i)) === unspaced(footnote));
  assert(footnoteStart > 0, "the footnote isn't printed last");
  const body = pieces.slice(0, footnoteStart);
  assert(body.every((it) => isAbove(it, pieces[footnoteStart])), "the footnote isn't below the rest");

  // She takes a line to belong to the nearest month's heading that's above it, in its column
  // and on its sheet.
  const [titles, months] = [await textsOf(tab, ".month h3"), await textsOf(tab, ".month")];
  const headings = body.filter((it) => titles.includes(it.text));
  const columnOf = (piece) => Math.max(...headings.map((it) => it.left).filter((it) => it < piece.left + 1));
  const headingOf = (piece) => headings.findLast((it) =>
    it.sheet === piece.sheet && Math.abs(it.left - columnOf(piece)) < 1 && isAbove(it, piece));

  const lines = Map.groupBy(body.filter((it) => !headings.includes(it)), (it) => headingOf(it)?.text);
  for (const [i, title] of titles.entries()) {
    const printed = unspaced(title) + joined(lines.get(title) ?? []);
    assert(printed === unspaced(months[i]), `what's under ${title} isn't what the screen has`);
  }

  for (const text of await textsOf(tab, ".details .alert, .next-round > p, .totals p")) {
    assert(joined(lines.get(undefined)).includes(unspaced(text)), `"${text}" isn't above the months`);
  }
}

await withChromium(async (openTab) => {
  const tab = await openTab();
  for (const { title, garden, cost = "", papers = usualPapers } of cases) {
    await openCalendar(tab, garden);
    assert((await textsOf(tab, ".cost"))[0].endsWith(cost), `${title} doesn't have ${cost}`);
    for (const [paper, [paperWidth, paperHeight]] of Object.entries(papers)) {
      const { data } = await tab.send("Page.printToPDF", { paperWidth, paperHeight });
      const pdf = Buffer.from(data, "base64");
      if (process.env.KEEP_PDFS) writeFileSync(`${process.env.KEEP_PDFS}/${title} on ${paper}.pdf`, pdf);
      await checkSheets(tab, readPieces(pdf)).catch((error) => {
        console.error(`${title} on ${paper}: ${error.message}`);
        process.exitCode = 1;
      });
    }
  }
});

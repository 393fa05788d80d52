#!/usr/bin/env node
// Prints records that are drawn at random.
import { checkRecords, parcel, repeat, tray } from "./lib/paper.mjs";

// A parcel is sorted at random. Its figures may have up to nine digits, and any text may be far
// wider than a sheet. Its slip is mistyped, so that a supervisor's parts are on the record too.
function drawn(seed) {
  let state = seed;
  const below = limit => (state = (state * 48271 + 11) % 2147483647) % limit;
  const words = () => "W8".repeat([2, 15, 60][below(3)]);
  const unit = [1, 1_000, 999_999][seed % 3];
  const units = [999], sorts = [];
  let bench = [0];
  while (units.length < 25) {
    const sources = bench.filter((_, at) => at == 0 || below(4) < seed % 4);
    const total = sources.reduce((sum, it) => sum + units[it], 0);
    const count = Math.min(total, 1 + below(12));
    const shares = repeat(count, at => Math.floor((total + at) / count));
    bench = bench.filter(it => !sources.includes(it));
    bench.push(...repeat(count, at => units.length + at));
    units.push(...shares);
    sorts.push([sources, shares.map(it =>
      tray(it * unit, it * unit, { size: "W".repeat(below(11)), isLogged: below(3) > 0 }))]);
  }

  const parcels = [parcel(999 * unit, 999 * unit, sorts, words())];
  return { parcels, sorter: words(), seal: words(), supervisor: `X${words()}`, note: words() };
}

await checkRecords(Object.fromEntries(repeat(6, at => [`drawn ${at + 1}`, drawn(at + 1)])));

#!/usr/bin/env node
// Prints records whose maps are too tall or too wide for a sheet.
import { checkRecords, parcel, repeat, tray } from "./lib/paper.mjs";

const regrouped = parcel(300, 15000, [
  [[0], [...repeat(28, () => tray(10, 500)), tray(13, 611), tray(7, 389, { color: "Gray" })]],
  [[29, 30], [tray(20, 1000, { isLogged: false })]],
]);

await checkRecords({
  regrouped: { parcels: [regrouped], isZoomedToo: true },
  "two parcels": {
    parcels: [parcel(300, 15000, [[[0], repeat(30, () => tray(10, 500))]]), parcel(5, 250, [])],
  },
  chain: {
    parcels: [parcel(300, 15000, repeat(20, at =>
      [[2 * at], [tray(10, 500), tray(290 - 10 * at, 14500 - 500 * at)]]))],
  },
});

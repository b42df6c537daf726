// What the scripts about sight share.
import assert from "node:assert/strict";
import { readFileSync } from "node:fs";
import { withTab } from "./chromium.mjs";

const onlooker = readFileSync(new URL("onlooker.js", import.meta.url), "utf8");

// Calls `use` with a tab that has the functions of onlooker.js.
export const withOnlooker = (use) => withTab(onlooker, use);

export async function openFirstRide(tab) {
  await tab.load();
  await tab.run("begin()");
}

// Takes what onlooker.js saw.
export function assertAllInSight({ narration, parcels, baby }) {
  assert(!baby || baby.face === 1, `${baby?.face} of the baby's eyes and mouth shows at: ${narration}`);
  for (const [parcel, share] of Object.entries(parcels)) {
    assert(share >= 1 / 3, `${share} of the ${parcel} shows at: ${narration}`);
  }
}

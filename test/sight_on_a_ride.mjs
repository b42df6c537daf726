#!/usr/bin/env node
// Checks what can be seen of the baby and the parcels in Chromium, after every beat of a ride with
// random choices. It's on the smallest phone, where speech is largest. To try other choices, give
// a seed, as in `SITE=site/tmp/site test/sight_on_a_ride.mjs 7` after `stet build`.
import assert from "node:assert/strict";
import { createHash } from "node:crypto";
import { assertAllInSight, openFirstRide, withOnlooker } from "./support/sight.mjs";

const seed = process.argv[2] ?? "1";
const randomBytes = (move) => createHash("sha256").update(`${seed} ${move}`).digest();
const shares = (move) => [...randomBytes(move)].map((byte) => byte / 256);

await withOnlooker(async (tab) => {
  await tab.resize(320, 640);
  await openFirstRide(tab);
  const seen = [];
  for (let move = 0; !(await tab.run('Boolean(button("Ride again"))')); move++) {
    seen.push(...(await tab.run(`watchAMove([${shares(move)}])`)));
  }

  assert(seen.length > 150 && seen.filter(({ baby }) => baby).length > 20);
  seen.forEach(assertAllInSight);
});

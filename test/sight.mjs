#!/usr/bin/env node
// Checks what can be seen of the baby and the parcels in Chromium, at chosen points of the first
// ride. A page test knows only the box round a shape, and not what's drawn over it.
import assert from "node:assert/strict";
import { test } from "node:test";
import { assertAllInSight, openFirstRide, withOnlooker } from "./support/sight.mjs";

const windows = [[1280, 800], [320, 640], [568, 340]];

// Makes the moves, and steps through that many sentences of the last, or else lets it come to rest.
function check(title, { moves, sentences, says, parcelsAboard, babyWears }) {
  test(title, () =>
    withOnlooker(async (tab) => {
      await openFirstRide(tab);
      await tab.run(`play(${JSON.stringify(moves)}, ${sentences})`);
      for (const size of windows) {
        await tab.resize(...size);
        const seen = await tab.run("followWindow().then(look)");
        if (says) assert.equal(seen.narration, says);
        assert.equal(Object.keys(seen.parcels).length, parcelsAboard);
        assertAllInSight(seen);
        assert.equal(seen.baby.wears, babyWears);
      }
    }),
  );
}

const seat = (role, gap) => [`Pick up the ${role}`, `Seat ${gap}`];

check("the opening chain leaves the baby in the straw hat", {
  moves: [seat("grocer", "by the tailgate")],
  parcelsAboard: 9,
  babyWears: "straw_hat",
});

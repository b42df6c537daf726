#!/usr/bin/env node
// Checks what can be seen of the baby and the parcels in Chromium, at chosen points of the first
// ride. A page test knows only the box round a shape, and not what's drawn over it.
import assert from "node:assert/strict";
import { test } from "node:test";
import { assertAllInSight, openFirstRide, withOnlooker } from "./support/sight.mjs";

const windows = [[1280, 800], [320, 640], [568, 340]];

// Makes the moves, and steps through that many sentences of the last, or else lets it come to rest.
function check(title, { moves, sentences, says, parcelsAboard, babyWears }) {
  test(title, () =>
    withOnlooker(async (tab) => {
      await openFirstRide(tab);
      await tab.run(`play(${JSON.stringify(moves)}, ${sentences})`);
      for (const size of windows) {
        await tab.resize(...size);
        const seen = await tab.run("followWindow().then(look)");
        if (says) assert.equal(seen.narration, says);
        assert.equal(Object.keys(seen.parcels).length, parcelsAboard);
        assertAllInSight(seen);
        assert.equal(seen.baby.wears, babyWears);
      }
    }),
  );
}

const seat = (role, gap) => [`Pick up the ${role}`, `Seat ${gap}`];
const seatBetween = (role, inner, outer) => seat(role, `between the ${inner} and the ${outer}`);
const hand = (noun, role) => [`Pick up the ${noun}`, `Hand the ${noun} to the ${role}`];
const nextStop = [["Drive on"], ["Make way"]];

check("the opening chain leaves the baby in the straw hat", {
  moves: [seat("grocer", "by the tailgate")],
  parcelsAboard: 9,
  babyWears: "straw_hat",
});

check("her face shows under the straw hat when her mother catches two parcels", {
  moves: [
    seat("grocer", "furthest in"),
    hand("rocking chair", "judge"),
    ...nextStop,
    seatBetween("student", "trombonist", "nurse"),
    seatBetween("postman", "student", "nurse"),
  ],
  sentences: 3,
  says: "The trombonist stretches, which tips his trombone case and the package, and the baby's mother catches them.",
  parcelsAboard: 10,
  babyWears: "straw_hat",
});

check("her head is bare with the plantains, the hen and the mango on her lap", {
  moves: [seat("grocer", "furthest in"), ...nextStop],
  sentences: 8,
  says: "The baker passes the plantains and the hen to the baby.",
  parcelsAboard: 10,
});

check("the rocking chair on her lap leaves her mouth showing", {
  moves: [seat("grocer", "furthest in"), hand("rocking chair", "baby")],
  parcelsAboard: 10,
});

check("with nine aboard, her face shows between the straw hat and the wedding cake", {
  moves: [
    seatBetween("grocer", "trombonist", "nurse"),
    hand("rocking chair", "grocer"),
    ...nextStop,
    seat("postman", "furthest in"),
    seat("student", "by the tailgate"),
    hand("crate of kola", "trombonist"),
    ...nextStop,
    seat("granny", "by the tailgate"),
    seat("dancer", "furthest in"),
    hand("spare tire", "baby"),
    ...nextStop,
    seatBetween("tailor", "baby", "trombonist"),
    seatBetween("engineer", "trombonist", "grocer"),
  ],
  parcelsAboard: 14,
  babyWears: "straw_hat",
});

check("the package shows in a pile of three on the nurse's head", {
  moves: [
    seat("grocer", "furthest in"),
    ...nextStop,
    seatBetween("student", "baby", "trombonist"),
    seatBetween("postman", "baby", "student"),
  ],
  sentences: 5,
  says: "The trombonist stretches, which tips his trombone case and the package onto the nurse.",
  parcelsAboard: 10,
});

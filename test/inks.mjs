#!/usr/bin/env node
// Checks the inks as Chromium paints them. A page test can't read an SVG's colors, so this has
// `stet eval` take screenshots, and counts their pixels.
import assert from "node:assert/strict";
import { execFileSync } from "node:child_process";
import { rmSync } from "node:fs";
import { readPng } from "./support/png.mjs";

// These come from what the words mean, and not from the style sheet.
const hues = { blue: [200, 230], indigo: [231, 262], purple: [263, 295], pink: [310, 345] };

function inkOf([red, green, blue]) {
  if (Math.max(red, green, blue) - Math.min(red, green, blue) < 40) return undefined;
  const radians = Math.atan2(Math.sqrt(3) * (green - blue), 2 * red - green - blue);
  const hue = ((radians * 180) / Math.PI + 360) % 360;
  return Object.keys(hues).find((ink) => hues[ink][0] <= hue && hue <= hues[ink][1]);
}

// What percent of a box each ink covers. Any edge between pink and blue is smoothed into purple,
// so a pixel counts only if its neighbors have the same ink.
function coverage(pixel, [left, top, width, height]) {
  const percent = { pink: 0, blue: 0, indigo: 0, purple: 0 };
  for (let y = top; y < top + height; y++) {
    for (let x = left; x < left + width; x++) {
      const ink = inkOf(pixel(x, y));
      const neighbors = [pixel(x - 1, y), pixel(x + 1, y), pixel(x, y - 1), pixel(x, y + 1)];
      if (ink && neighbors.every((color) => inkOf(color) === ink)) {
        percent[ink] += 100 / (width * height);
      }
    }
  }
  return percent;
}

// Runs a call that takes photographs, and measures the inks on each person and parcel in them.
function inksIn(call) {
  // Without -v, the middle of a long answer is left out.
  const command = ["eval", "-v", "site/src/testing/photographs.tests", "--for", "5m", call];
  const printed = execFileSync("stet", command, { encoding: "utf8", maxBuffer: 1 << 26 });

  const photographs = [...printed.matchAll(/<([\w-]+); people: (.*?); parcels: (.*?)>/g)];
  assert(photographs.length > 0, printed);
  return photographs.map(([, name, ...lists]) => {
    const path = `tmp/screenshots/${name}.png`;
    const pixel = readPng(path);
    rmSync(path);
    const [people, parcels] = lists.map((boxes) =>
      boxes.split(", ").map((box) => coverage(pixel, box.split(" ").map(Number))),
    );
    return { people, parcels };
  });
}

// At first, five sit at ease and one waits. Five moves later, seven are squeezed together. Each
// time, there's a piece of freight at the stall, and by then there's one on the roof too.
// At Kabic, there are nine and one who waits, and then ten.
const [atEase, tight, nine, ten] = inksIn('photograph("inks-ride", [0, 5, 11, 1])');
assert.deepEqual([atEase.people.length, atEase.parcels.length], [6, 10]);
assert.deepEqual([tight.people.length, tight.parcels.length], [7, 11]);
assert.deepEqual([nine.people.length, nine.parcels.length], [10, 17]);
assert.deepEqual([ten.people.length, ten.parcels.length], [10, 17]);

const everybody = inksIn('photograph_everybody("inks-cast")');
assert(everybody.flatMap(({ people }) => people).length >= 14);

// A box also takes in what's around a shape, such as the parcel on a lap.
for (const { people, parcels } of [atEase, tight, ...everybody]) {
  for (const { pink } of people) assert(pink > 10, `a passenger is only ${pink}% pink`);
  for (const { blue } of parcels) assert(blue > 15, `a parcel is only ${blue}% blue`);
}

const purple = ({ parcels }) => parcels.reduce((sum, inks) => sum + inks.purple, 0) / parcels.length;
assert(purple(atEase) < 0.5, `with room to spare, parcels are ${purple(atEase)}% purple`);
assert(purple(tight) > 2, `in a squeeze, parcels are only ${purple(tight)}% purple`);

// In a crush, each parcel is still partly blue, and its overlaps are plainly purple, not indigo.
for (const crush of [nine, ten]) {
  for (const { blue, indigo } of crush.parcels) {
    assert(blue > 10 && indigo < 2, `a parcel is ${blue}% blue, and ${indigo}% indigo`);
  }
  assert(purple(crush) > 4, `in a crush, parcels are only ${purple(crush)}% purple`);
}

// This runs in the page, before the game's own code. It plays on a clock of its own, and measures
// what shows by asking Chromium which shape is on top at many points of each drawing.

let now = 0;
const awaitingFrames = [];
const onRealFrame = requestAnimationFrame.bind(window);
window.requestAnimationFrame = (callback) => awaitingFrames.push(callback);

const drawn = () => scheduler.postTask(() => {});

// The game counts no frame as longer than 250 ms.
async function wait(frames) {
  for (let frame = 0; frame < frames; frame++) {
    now += 250;
    for (const callback of awaitingFrames.splice(0)) callback(now);
    await drawn();
  }
}

const all = (selector) => [...document.querySelectorAll(selector)];
const labelOf = (button) => button.ariaLabel ?? button.textContent;
const button = (label) => all("button:enabled").find((one) => labelOf(one) === label);
const narration = () => document.querySelector(".narrator p").textContent;

async function press(label) {
  if (!button(label)) throw new Error(`there's no "${label}" to press`);
  button(label).click();
  await drawn();
}

async function begin() {
  while (!button("Brisk")) await drawn();
  await press("Brisk");
  await wait(8);

  // Unseen buttons mustn't count as hiding anything, and speech must. Purple only recolors blue.
  const sheet = new CSSStyleSheet();
  sheet.replaceSync(`
    .pin > *, .purple-ink { pointer-events: none !important }
    .pin > .speech { pointer-events: auto !important }
  `);
  document.adoptedStyleSheets.push(sheet);
}

// The page hears of a new size just before its next real frame.
async function followWindow() {
  await new Promise(onRealFrame);
  await drawn();
  await wait(3);
}

// Plays a beat to its end. After the last one, the bench comes to rest.
async function step() {
  await press("Step");
  while (button("Pause")) await wait(1);
  while (!button("Go on") && awaitingFrames.length > 0) await wait(1);
}

// Skips through all of the moves but the last, and steps through that many of its sentences.
async function play(moves, sentences) {
  for (const [at, labels] of moves.entries()) {
    for (const label of labels) await press(label);
    if (at < moves.length - 1 || sentences === undefined) await press("Skip");
  }

  for (let told = 0; told < (sentences ?? 0); told++) await step();
  await wait(3);
}

// An even spread of the points that a drawing puts ink on, in its own units.
function inkedPoints(drawing) {
  const shapes = [...drawing.querySelectorAll("path, rect, circle, ellipse")].map((shape) => ({
    shape,
    toShape: shape.getCTM().inverse().multiply(drawing.getCTM()),
    isFilled: getComputedStyle(shape).fill !== "none",
  }));

  const { x, y, width, height } = drawing.getBBox();
  const gap = Math.sqrt((width * height) / 150);
  const points = [];
  for (let down = gap / 2; down < height; down += gap) {
    for (let across = gap / 2; across < width; across += gap) {
      const point = new DOMPoint(x + across, y + down);
      const isInked = shapes.some(({ shape, toShape, isFilled }) => {
        const at = point.matrixTransform(toShape);
        return (isFilled && shape.isPointInFill(at)) || shape.isPointInStroke(at);
      });
      if (isInked) points.push(point);
    }
  }

  return points;
}

const inkedPointsByName = new Map();

function shapeOnTop(drawing, point) {
  const { x, y } = point.matrixTransform(drawing.getScreenCTM());
  return document.elementFromPoint(x, y);
}

// The share of a drawing's ink where the shape on top is in one of `parts`.
function shareShowing(name, drawing, parts) {
  if (!inkedPointsByName.has(name)) inkedPointsByName.set(name, inkedPoints(drawing));
  const shapes = inkedPointsByName.get(name).map((point) => shapeOnTop(drawing, point));
  return shapes.filter((shape) => parts.some((part) => part.contains(shape))).length / shapes.length;
}

// How much shows of each parcel aboard. If the baby is in the scene, also how much shows of her
// eyes and mouth, and which parcel is drawn on top of her head.
function look() {
  document.querySelector("#scene").scrollIntoView();
  const parcels = {};
  for (const drawing of all(":is(#inside, #roof) [data-parcel]")) {
    const [name, margin] = [drawing.dataset.parcel, drawing.previousElementSibling];
    parcels[name] = shareShowing(name, drawing, [drawing, margin]);
  }

  const features = document.querySelector("#scene .eyes-and-mouth");
  const baby = features && {
    face: shareShowing("face", features, [features.parentElement]),
    wears: shapeOnTop(features, new DOMPoint(0, -17)).closest("[data-parcel]")?.dataset.parcel,
  };
  return { narration: narration(), parcels, baby };
}

// Makes the next move, with each choice made by a share from 0 to 1. Returns what was seen after
// each beat, and then at rest.
async function watchAMove([whom, where]) {
  const choose = (choices, share) => choices[Math.floor(share * choices.length)];
  const handles = all("button.newcomer, button.freight");
  if (handles.length > 0) await press(labelOf(choose(handles, whom)));
  await press(labelOf(choose(all(handles.length > 0 ? "button.gap, button.lap" : ".next"), where)));
  const seen = [];
  while (button("Step")) {
    await step();
    seen.push(look());
  }

  return seen;
}

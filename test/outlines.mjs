#!/usr/bin/env node
// Wherever a piece is painted, that spot belongs to its tile. This finds each kind's pixels by
// painting the hill with and without it, which is more than a page test has time to read.
import assert from "node:assert/strict";
import { withChromium } from "./lib/chromium.mjs";

// Each kind of piece is painted in three ways, by its tile's number. These have a row behind them.
const tiles = { F2: 31, F3: 32, F4: 33 };

const use = (tool) => Object.values(tiles).map((tile) => ({ use: [tool, tile] }));
const rain = (count) => Array(count).fill("rain");

// Only what's above the tiles' centers is read, since a piece also changes the seepage below.
async function picture(tab, steps) {
  await tab.open("Your own hill", { steps });
  const [left, right] = [await tab.spot("F1"), await tab.spot("F5")];
  return tab.run(async (left, right) => {
    for (let frame = 0; frame < 2; frame++) await new Promise(requestAnimationFrame);
    const hill = document.querySelector("#hillside");
    const box = hill.getBoundingClientRect();
    const { data } = hill.getContext("2d").getImageData(0, 0, hill.width, hill.height);
    const inCanvas = (distance) => Math.floor((distance * hill.width) / box.width);
    const pixels = [];
    for (let y = Math.round(left.y) - 60; y < left.y; y++) {
      for (let x = Math.round(left.x); x < right.x; x++) {
        const at = 4 * (inCanvas(y - box.y) * hill.width + inCanvas(x - box.x));
        pixels.push({ x, y, color: [...data.slice(at, at + 3)] });
      }
    }

    return pixels;
  }, left, right);
}

// The names of the tiles that the caption gives as the mouse goes to each point.
function tilesAt(tab, points) {
  return tab.run(async (points) => {
    const names = [];
    for (const { x, y } of points) {
      const event = new PointerEvent("pointermove", { clientX: x, clientY: y, bubbles: true });
      document.querySelector("#hillside").dispatchEvent(event);
      await new Promise((resolve) => scheduler.postTask(resolve));
      names.push(document.querySelector("figcaption").textContent.slice(0, 2));
    }

    return names;
  }, points);
}

await withChromium([], async (tab) => {
  for (const [what, before, after] of [
    ...["bush", "peat", "chalk", "drain"].map((tool) => [tool, [], use(tool)]),
    ...[3, 4, 5, 6].map((rains) => [`bush after ${rains} rains`, use("bush"), rain(rains)]),
  ]) {
    const steps = [...use("trowel"), ...before, ...after];
    const bare = await picture(tab, [...steps, ...use("trowel")]);
    const painted = (await picture(tab, steps)).filter(({ color }, index) =>
      color.some((part, channel) => Math.abs(part - bare[index].color[channel]) > 8),
    );
    assert.ok(painted.length > 1000, `The ${what} wasn't painted.`);

    const centers = [];
    for (const name of Object.keys(tiles)) centers.push({ name, ...(await tab.spot(name)) });
    const nearest = (x) => centers.reduce((a, b) => (Math.abs(a.x - x) < Math.abs(b.x - x) ? a : b));
    const found = await tilesAt(tab, painted);
    const astray = painted.filter(({ x }, index) => found[index] !== nearest(x).name);
    assert.equal(astray.length, 0, `${what}: ${astray.length} of ${painted.length} pixels go astray`);
  }
});

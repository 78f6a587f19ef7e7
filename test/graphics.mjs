#!/usr/bin/env node
// Every picture comes back by itself when the browser's graphics restart. A page test can't take a
// canvas away, so this crashes Chromium's own graphics process.
import assert from "node:assert/strict";
import { until, withChromium } from "./lib/chromium.mjs";

// These put the canvases on a GPU that's simulated, and let it be restarted again and again.
const flags = [
  "--enable-gpu", "--use-angle=swiftshader", "--enable-unsafe-swiftshader",
  "--ignore-gpu-blocklist", "--enable-gpu-rasterization", "--disable-gpu-process-crash-limit",
];

// A small copy of every canvas on the page, once it has been painted.
function pictures(tab) {
  return tab.run(async () => {
    for (let frame = 0; frame < 2; frame++) await new Promise(requestAnimationFrame);
    return [...document.querySelectorAll("canvas")].map((canvas) => {
      const pen = new OffscreenCanvas(40, 30).getContext("2d", { willReadFrequently: true });
      pen.drawImage(canvas, 0, 0, 40, 30);
      return [...pen.getImageData(0, 0, 40, 30).data];
    });
  });
}

// Clouds and butterflies move a picture by less than this, and a change of season by more.
function isAlike(picture, other) {
  const gaps = picture.map((part, index) => Math.abs(part - other[index]));
  return gaps.reduce((sum, gap) => sum + gap) / gaps.length < 2;
}

async function showsAgain(tab, expected) {
  return (await pictures(tab)).every((picture, index) => isAlike(picture, expected[index]));
}

// A canvas of the script's own tells when the graphics have gone and come back.
async function restartGraphics(tab) {
  await tab.run(async () => {
    window.witness = document.createElement("canvas");
    witness.oncontextrestored = () => (witness.title = "restored");
    witness.getContext("2d").fillRect(0, 0, 9, 9);
    await createImageBitmap(witness);
  });
  await tab.sendToBrowser("Browser.crashGpuProcess");
  await until("the graphics to restart", () => tab.run(() => witness.title === "restored"));
}

function readCanvases(tab) {
  return tab.run(() => {
    for (const canvas of document.querySelectorAll("canvas")) {
      canvas.getContext("2d").getImageData(0, 0, 1, 1);
    }

    return new Promise(requestAnimationFrame);
  });
}

async function press(tab, key) {
  for (const type of ["keyDown", "keyUp"]) await tab.send("Input.dispatchKeyEvent", { type, key });
}

await withChromium(flags, async (tab) => {
  for (const isStill of [true, false]) {
    await tab.open("The twins", { moves: ["rain"], isStill });
    const autumn = await pictures(tab);
    await tab.open("The twins", { isStill });
    const summer = await pictures(tab);
    assert.ok(!isAlike(summer[0], autumn[0]));

    await restartGraphics(tab);
    await until("the pictures to come back", () => showsAgain(tab, summer));
    await press(tab, "r");
    await until("autumn's picture", () => showsAgain(tab, autumn));
    await tab.click(await tab.spot("C3"));
    assert.deepEqual(await tab.texts(".uses li span"), ["Peat bed placed on C3"]);
    await press(tab, "b");
    await until("summer's picture", () => showsAgain(tab, summer));
  }

  // Every canvas has to come back, whatever it shows, and however often this happens. Chromium takes
  // one that's often read off the GPU, and then loses only those that the page has out of sight.
  const won = [{ use: ["peat", 11] }, { use: ["chalk", 12] }, "rain", "rain", "rain", "rain"];
  for (const [title, moves] of [["The twins", won], ["Your own hill", ["rain", "rain"]]]) {
    await tab.open(title, { moves, width: 390, height: 667 });
    await press(tab, "t");
    await tab.click(await tab.spot("D3"));
    await press(tab, "b");
    const earlier = await pictures(tab);
    for (const readings of [0, 5]) {
      await press(tab, "r");
      for (let count = 0; count < readings; count++) await readCanvases(tab);
      const shown = await pictures(tab);
      await restartGraphics(tab);
      await until(`${title} to come back`, () => showsAgain(tab, shown));

      // A blank stamp only shows once there's another picture to paint.
      await press(tab, "b");
      await until(`the season before in ${title}`, () => showsAgain(tab, earlier));
    }
  }
});

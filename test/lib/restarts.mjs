// Checks that every picture comes back by itself when the browser's graphics restart.
import assert from "node:assert/strict";
import { until } from "./chromium.mjs";

// A small copy of every canvas on the page, once it has been painted.
function pictures(tab) {
  return tab.run(async () => {
    for (let frame = 0; frame < 2; frame++) await new Promise(requestAnimationFrame);
    return [...document.querySelectorAll("canvas")].map((canvas) => {
      const pen = new OffscreenCanvas(40, 30).getContext("2d", { willReadFrequently: true });
      pen.drawImage(canvas, 0, 0, 40, 30);
      return [...pen.getImageData(0, 0, 40, 30).data];
    });
  });
}

// Clouds and butterflies move a picture by less than this, and a change of season by more.
function isAlike(picture, other) {
  const gaps = picture.map((part, index) => Math.abs(part - other[index]));
  return gaps.reduce((sum, gap) => sum + gap) / gaps.length < 2;
}

async function showsAgain(tab, expected) {
  return (await pictures(tab)).every((picture, index) => isAlike(picture, expected[index]));
}

async function press(tab, key) {
  for (const type of ["keyDown", "keyUp"]) await tab.send("Input.dispatchKeyEvent", { type, key });
}

// `restart` wipes every canvas, or if its argument is true, only those that are out of sight.
export async function checkRestarts(tab, restart) {
  for (const isStill of [true, false]) {
    await tab.open("The twins", { steps: ["rain"], isStill });
    const autumn = await pictures(tab);
    await tab.open("The twins", { isStill });
    const summer = await pictures(tab);
    assert.ok(!isAlike(summer[0], autumn[0]));

    await restart(false);
    await until("the pictures to come back", () => showsAgain(tab, summer));
    await press(tab, "r");
    await until("autumn's picture", () => showsAgain(tab, autumn));
    await tab.click(await tab.spot("C3"));
    assert.deepEqual(await tab.texts(".uses li span"), ["Peat bed placed on C3"]);
    await press(tab, "b");
    await until("summer's picture", () => showsAgain(tab, summer));
  }

  // Every canvas has to come back, whatever it shows, and however often this happens.
  const won = [{ use: ["peat", 11] }, { use: ["chalk", 12] }, "rain", "rain", "rain", "rain"];
  for (const [title, steps] of [["The twins", won], ["Your own hill", ["rain", "rain"]]]) {
    await tab.open(title, { steps, width: 390, height: 667 });
    await press(tab, "t");
    await tab.click(await tab.spot("D3"));
    await press(tab, "b");
    const earlier = await pictures(tab);
    for (const isOnlyHidden of [false, true]) {
      await press(tab, "r");
      const shown = await pictures(tab);
      await restart(isOnlyHidden);
      await until(`${title} to come back`, () => showsAgain(tab, shown));

      // A blank stamp only shows once there's another picture to paint.
      await press(tab, "b");
      await until(`the season before in ${title}`, () => showsAgain(tab, earlier));
    }
  }
}

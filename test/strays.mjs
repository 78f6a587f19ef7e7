#!/usr/bin/env node
// A touch that only stops the page gliding does nothing to the hill, and nor does the rest of a
// slow double click. A page test can't make either, so this drives Chromium itself.
import assert from "node:assert/strict";
import { setTimeout as sleep } from "node:timers/promises";
import { until, withChromium } from "./lib/chromium.mjs";

async function tap(tab, point) {
  await Promise.all([tab.finger("touchStart", point), tab.finger("touchEnd")]);
}

// The browser works out the glide's speed from the times that it's given.
async function swipeUpFromShed(tab) {
  const { y } = await tab.box(".shed");
  const start = Date.now() / 1000;
  const steps = [tab.finger("touchStart", { x: 200, y: y + 40 }, start)];
  for (let step = 1; step <= 6; step++) {
    await sleep(16);
    steps.push(tab.finger("touchMove", { x: 200, y: y + 40 - 12 * step }, start + 0.016 * step));
  }

  await Promise.all([...steps, tab.finger("touchEnd", null, start + 0.1)]);
}

// On a busy machine the glide can be over before the touch comes, which is then a real tap. So this
// returns false unless the browser says that the touch stopped a glide.
async function stopGlideOn(tab, tile, isHeard) {
  await tab.open("Your own hill", { width: 390, height: 667, isPhone: true });
  await tab.run((isHeard) => {
    if (!isHeard) addEventListener("scroll", (event) => event.stopImmediatePropagation(), true);
    const note = (event) => (window.stoppedGlide = !event.cancelable);
    document.querySelector("#hillside").addEventListener("touchstart", note, { passive: false });
  }, isHeard);
  await sleep(300);
  await swipeUpFromShed(tab);
  await sleep(60);
  await tap(tab, await tab.spot(tile));
  await sleep(1200);
  return tab.run(() => window.stoppedGlide);
}

await withChromium([], async (tab) => {
  // A page that's busy may hear of the touch before it hears of any scrolling.
  for (const [tile, isHeard, use] of [
    ["F5", true, "Bush taken back from F5"],
    ["F5", false, "Bush taken back from F5"],
    ["F4", true, "Bush placed on F4"],
  ]) {
    await until("a touch to stop a glide", () => stopGlideOn(tab, tile, isHeard));
    assert.deepEqual(await tab.texts(".uses li span, .toast"), []);
    await tap(tab, await tab.spot(tile));
    await until("a tap to work", async () => (await tab.texts(".uses li span")).length > 0);
    assert.deepEqual(await tab.texts(".uses li span"), [use]);
  }

  await tab.open("Dusk to dawn", { steps: [{ use: ["peat", 19] }] });
  await tab.run(() => document.querySelector("[aria-label=Visitors]").click());
  await sleep(500);
  const overPeat = await tab.spot("D5");
  for (const [count, uses] of [[1, 1], [2, 1], [1, 2]]) {
    await tab.click(overPeat, count);
    await sleep(900);
    assert.equal((await tab.texts(".uses li span")).length, uses);
  }
});

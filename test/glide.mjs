#!/usr/bin/env node
// A touch that only stops the page gliding does nothing to the hill. A page test's finger can't
// set the page gliding, so this swipes in Chromium itself.
import assert from "node:assert/strict";
import { setTimeout as sleep } from "node:timers/promises";
import { until, withChromium } from "./lib/chromium.mjs";

function finger(tab, type, point, timestamp) {
  return tab.send("Input.dispatchTouchEvent", { type, touchPoints: point ? [point] : [], timestamp });
}

async function tap(tab, point) {
  await Promise.all([finger(tab, "touchStart", point), finger(tab, "touchEnd")]);
}

// The browser works out the glide's speed from the times that it's given.
async function swipeUpFromShed(tab) {
  const { y } = await tab.box(".shed");
  const start = Date.now() / 1000;
  const steps = [finger(tab, "touchStart", { x: 200, y: y + 40 }, start)];
  for (let step = 1; step <= 6; step++) {
    await sleep(16);
    steps.push(finger(tab, "touchMove", { x: 200, y: y + 40 - 12 * step }, start + 0.016 * step));
  }

  await Promise.all([...steps, finger(tab, "touchEnd", null, start + 0.1)]);
}

// On a busy machine the glide can be over before the touch comes, which is then a real tap. So this
// returns false unless the browser says that the touch stopped a glide.
async function stopGlideOn(tab, tile) {
  await tab.open("Your own hill", { width: 390, height: 667, isPhone: true });
  await tab.run(() => {
    const note = (event) => (window.stoppedGlide = !event.cancelable);
    document.querySelector("#hillside").addEventListener("touchstart", note, { passive: false });
  });
  await sleep(300);
  await swipeUpFromShed(tab);
  await sleep(60);
  await tap(tab, await tab.spot(tile));
  await sleep(1200);
  return tab.run(() => window.stoppedGlide);
}

await withChromium([], async (tab) => {
  for (const [tile, use] of [["F5", "Bush taken back from F5"], ["F4", "Bush placed on F4"]]) {
    await until("a touch to stop a glide", () => stopGlideOn(tab, tile));
    assert.deepEqual(await tab.texts(".uses li span, .toast"), []);
    await tap(tab, await tab.spot(tile));
    await until("a tap to work", async () => (await tab.texts(".uses li span")).length > 0);
    assert.deepEqual(await tab.texts(".uses li span"), [use]);
  }
});

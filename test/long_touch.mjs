#!/usr/bin/env node
// A long touch tests a tile, and can go on to be a drag. A simulated finger brings no menu, however
// long it's held, so this sends the event that a phone would. A page test can't give that a place.
import assert from "node:assert/strict";
import { until, withChromium } from "./lib/chromium.mjs";

function askForMenu({ x, y }) {
  const event = new PointerEvent("contextmenu", { clientX: x, clientY: y, bubbles: true });
  document.querySelector("#hillside").dispatchEvent(event);
}

await withChromium([], async (tab) => {
  await tab.open("Your own hill", { width: 390, height: 667, isPhone: true });
  const peat = await tab.spot("D3");
  await tab.finger("touchStart", peat);
  await tab.run(askForMenu, peat);
  await until("a reading", async () => (await tab.texts(".tester h3"))[0] !== "Cabbage juice");
  assert.deepEqual(await tab.texts(".tester h3"), ["Acid −33, and the juice is red"]);

  await tab.finger("touchMove", await tab.spot("C3"));
  await tab.finger("touchEnd");
  await until("a move", async () => (await tab.texts(".uses li span")).length > 0);
  assert.deepEqual(await tab.texts(".uses li span"), ["Peat bed moved from D3 to C3"]);
  assert.deepEqual(await tab.texts(".tester h3"), ["Acid −9, and the juice is red"]);
  assert.match((await tab.texts(".tester p"))[0], /^D3: /);
});

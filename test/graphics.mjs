#!/usr/bin/env node
// Wipes the canvases as a restart of the browser's graphics would, which a page test can't, and
// checks that the pictures come back. slow/graphics.mjs does the same with a real restart.
import { withChromium } from "./lib/chromium.mjs";
import { checkRestarts } from "./lib/restarts.mjs";

function collectPens() {
  const { getContext } = HTMLCanvasElement.prototype;
  window.pens = new Set();
  HTMLCanvasElement.prototype.getContext = function (...settings) {
    const pen = getContext.apply(this, settings);
    pens.add(pen);
    return pen;
  };
}

function wipe(isOnlyHidden) {
  for (const pen of [...pens].filter(({ canvas }) => !(isOnlyHidden && canvas.isConnected))) {
    pen.reset();
    for (const type of ["contextlost", "contextrestored"]) pen.canvas.dispatchEvent(new Event(type));
  }
}

await withChromium([], async (tab) => {
  await tab.send("Page.enable");
  await tab.send("Page.addScriptToEvaluateOnNewDocument", { source: `(${collectPens})()` });
  await checkRestarts(tab, (isOnlyHidden) => tab.run(wipe, isOnlyHidden));
});

#!/usr/bin/env node
// Crashes Chromium's graphics process, and checks that the pictures come back. The GPU is simulated,
// so this takes a minute, or several on a busy machine.
import { until, withChromium } from "../test/lib/chromium.mjs";
import { checkRestarts } from "../test/lib/restarts.mjs";

// These put the canvases on a GPU that's simulated, and let it be restarted again and again.
const flags = [
  "--enable-gpu", "--use-angle=swiftshader", "--enable-unsafe-swiftshader",
  "--ignore-gpu-blocklist", "--enable-gpu-rasterization", "--disable-gpu-process-crash-limit",
];

// A canvas of the script's own tells when the graphics have gone and come back.
async function restartGraphics(tab) {
  await tab.run(async () => {
    window.witness = document.createElement("canvas");
    witness.oncontextrestored = () => (witness.title = "restored");
    witness.getContext("2d").fillRect(0, 0, 9, 9);
    await createImageBitmap(witness);
  });
  await tab.sendToBrowser("Browser.crashGpuProcess");
  await until("the graphics to restart", () => tab.run(() => witness.title === "restored"));
}

// Chromium takes a canvas that's often read off the GPU, where a crash can't reach it.
function readCanvases(tab) {
  return tab.run(() => {
    for (const canvas of document.querySelectorAll("canvas")) {
      canvas.getContext("2d").getImageData(0, 0, 1, 1);
    }

    return new Promise(requestAnimationFrame);
  });
}

await withChromium(flags, (tab) =>
  checkRestarts(tab, async (isOnlyHidden) => {
    for (let count = 0; isOnlyHidden && count < 5; count++) await readCanvases(tab);
    await restartGraphics(tab);
  }),
);

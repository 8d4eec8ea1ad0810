#!/usr/bin/env node
// Has Chromium restart its GPU process, which wipes every canvas and resets its pen.
import assert from "node:assert/strict";
import { until, withBrowser } from "./lib/chromium.mjs";

const gpuFlags = [
  "--use-gl=angle", "--use-angle=swiftshader", "--enable-unsafe-swiftshader",
  "--ignore-gpu-blocklist", "--enable-gpu-rasterization", "--window-size=1280,940",
];
const column80 = [[80, 0.5], [80, 119.5]];

// Waits until each canvas has been lost and given back.
async function resetGraphics(browser, tab) {
  await tab.run(async () => {
    await new Promise((resolve) => requestAnimationFrame(() => requestAnimationFrame(resolve)));
    window.unrestored = new Set(document.querySelectorAll("canvas"));
    for (const canvas of unrestored) {
      canvas.addEventListener("contextrestored", () => unrestored.delete(canvas));
    }
  });
  await browser.send("Browser.crashGpuProcess");
  await until("the canvases are restored", () => tab.run(() => unrestored.size === 0));
}

// This reads a copy, since Chromium moves a canvas off the GPU if it's read too often.
const colorAt = (tab, id, column, row) => tab.run((id, x, y) => {
  const pen = new OffscreenCanvas(1, 1).getContext("2d", { willReadFrequently: true });
  pen.drawImage(document.getElementById(id), -x, -y);
  const [red, , blue, opacity] = pen.getImageData(0, 0, 1, 1).data;
  return opacity === 0 ? "none" : blue > red ? "blue" : "orange";
}, id, column * 10, row * 10);

await withBrowser(gpuFlags, async (browser) => {
  const tab = await browser.open("/");
  await until("there's a map", () => tab.text("#map"));
  await resetGraphics(browser, tab);
  assert.equal(await colorAt(tab, "relief", 1, 60), "blue", "the relief is back");

  await tab.draw(column80);
  assert.notEqual(await colorAt(tab, "lines", 80, 60), "none", "the line is where it was dragged");
  assert.equal(await colorAt(tab, "marks", 70, 60), "blue");
  assert.equal(await colorAt(tab, "marks", 90, 60), "orange");
  assert.equal(await tab.stormScore(), "12,900");
});

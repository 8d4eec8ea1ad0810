#!/usr/bin/env node
// Has Chromium restart its GPU process, which wipes every canvas and resets its pen.
import assert from "node:assert/strict";
import { until, withBrowser } from "./lib/chromium.mjs";

const gpuFlags = [
  "--use-gl=angle", "--use-angle=swiftshader", "--enable-unsafe-swiftshader",
  "--ignore-gpu-blocklist", "--enable-gpu-rasterization", "--window-size=1280,940",
];
const column80 = [[80, 0.5], [80, 119.5]];

// Waits until each canvas has been lost and given back.
async function resetGraphics(browser, tab) {
  await tab.run(async () => {
    await new Promise((resolve) => requestAnimationFrame(() => requestAnimationFrame(resolve)));
    window.unrestored = new Set(document.querySelectorAll("canvas"));
    for (const canvas of unrestored) {
      canvas.addEventListener("contextrestored", () => unrestored.delete(canvas));
    }
  });
  await browser.send("Browser.crashGpuProcess");
  await until("the canvases are restored", () => tab.run(() => unrestored.size === 0));
}

// This reads a copy, since Chromium moves a canvas off the GPU if it's read too often.
const colorAt = (tab, id, column, row) => tab.run((id, x, y) => {
  const pen = new OffscreenCanvas(1, 1).getContext("2d", { willReadFrequently: true });
  pen.drawImage(document.getElementById(id), -x, -y);
  const [red, , blue, opacity] = pen.getImageData(0, 0, 1, 1).data;
  return opacity === 0 ? "none" : blue > red ? "blue" : "orange";
}, id, column * 10, row * 10);

await withBrowser(gpuFlags, async (browser) => {
  const tab = await browser.open("/");
  await until("there's a map", () => tab.text("#map"));
  await resetGraphics(browser, tab);
  assert.equal(await colorAt(tab, "relief", 1, 60), "blue", "the relief is back");

  await tab.draw(column80);
  assert.notEqual(await colorAt(tab, "lines", 80, 60), "none", "the line is where it was dragged");
  assert.equal(await colorAt(tab, "marks", 70, 60), "blue");
  assert.equal(await colorAt(tab, "marks", 90, 60), "orange");
  assert.equal(await tab.stormScore(), "12,900");
});

// Every canvas on the page, whatever it's for: its pen, and its picture at a tenth of the size.
const canvases = (tab) => tab.run(() => [...document.querySelectorAll("canvas")].map((canvas) => {
  const small = new OffscreenCanvas(160, 120).getContext("2d", { willReadFrequently: true });
  small.drawImage(canvas, 0, 0, 160, 120);
  const pen = canvas.getContext("2d");
  return {
    id: canvas.id,
    pen: `${pen.getTransform()} ${pen.lineCap} ${pen.lineJoin}`,
    picture: small.getImageData(0, 0, 160, 120).data.join(),
  };
}));

// This keeps the storm from ending before a slow machine has reset its graphics.
const slowDown = (tab) => tab.run(() => {
  const [nextFrame, start] = [requestAnimationFrame, performance.now()];
  window.requestAnimationFrame = (paint) => nextFrame((now) => paint(start + (now - start) / 50));
});

const stages = {
  "before the storm, zoomed in": (tab) => tab.click("Zoom in"),
  "during the storm": (tab) => tab.click("Call the storm"),
  "after the storm": (tab) => tab.stormScore(),
};

for (const [stage, reach] of Object.entries(stages)) {
  await withBrowser(gpuFlags, async (browser) => {
    const tab = await browser.open("/");
    await tab.draw([[80, 0.5], [80, 50], [95, 70]]);
    await reach(tab);
    const round = () => tab.run(() => JSON.stringify(localStorage));
    const count = async () => Number((await tab.text("dd"))?.replace(",", "") ?? 0);
    if (stage === "during the storm") {
      await until("some rain is in the sea", count);
      await slowDown(tab);
    }

    const [before, roundBefore] = [await canvases(tab), await round()];
    for (const time of [1, 2]) {
      const countBefore = await count();
      await resetGraphics(browser, tab);
      const after = await canvases(tab);
      const changed = before.filter(({ id, pen, picture }, i) =>
        pen !== after[i].pen || (picture !== after[i].picture && id !== "rain"));
      assert.deepEqual(changed.map((it) => it.id), [], `${stage}, reset ${time} changes no canvas`);
      assert.ok(await count() >= countBefore, "the storm doesn't start over");
      assert.equal(await round(), roundBefore);
    }
  });
}

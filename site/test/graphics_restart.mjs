#!/usr/bin/env node
// Restarts Chromium's graphics, which wipes its canvases, and checks that the pictures come back.
import assert from "node:assert/strict";
import { knownGarden, sleep, withBrowser } from "./support/chromium.mjs";

const softwareGpu = [
  "--use-angle=swiftshader",
  "--enable-unsafe-swiftshader",
  "--ignore-gpu-blocklist",
  "--enable-gpu",
  "--disable-gpu-process-crash-limit",
];

// Each canvas's label and its colors, at 24 by 24. Reading a copy leaves the canvas on the GPU.
const pictures = (window) =>
  window.run(() =>
    [...document.querySelectorAll("canvas")].map((canvas) => {
      const pen = new OffscreenCanvas(24, 24).getContext("2d", { willReadFrequently: true });
      pen.imageSmoothingQuality = "high";
      pen.drawImage(canvas, 0, 0, 24, 24);
      return { label: canvas.ariaLabel, colors: [...pen.getImageData(0, 0, 24, 24).data] };
    }),
  );

// Waits for the window to show these pictures, give or take some blending.
async function expectPictures(window, wanted) {
  let wrong;
  for (let tries = 0; tries < 40 && wrong?.length != 0; tries++) {
    await sleep(500);
    const found = await pictures(window);
    const differs = ({ colors }, index) =>
      colors.some((color, at) => Math.abs(color - found[index].colors[at]) > 12);
    wrong = wanted.filter(differs).map(({ label }) => label);
  }

  assert.deepEqual(wrong, []);
}

async function expectToOutlastRestart(browser, window) {
  await sleep(500);
  const before = await pictures(window);
  assert.ok(before.every(({ colors }) => colors.some((color) => color > 0)));
  await window.run(() => {
    globalThis.wasWiped = false;
    document.addEventListener("contextlost", () => (globalThis.wasWiped = true), true);
  });
  await browser.send("Browser.crashGpuProcess");
  await window.until(() => globalThis.wasWiped);
  await expectPictures(window, before);
}

// Barn 1 and Barn 2 have grown for three hours in dish 1.
function growingPair() {
  const colonies = [
    { spore: 0, at: { x: -14, y: 40 }, sown_at: 0 },
    { spore: 1, at: { x: 14, y: -40 }, sown_at: 0 },
  ];
  return { ...knownGarden(), dishes: [{ colonies, age: 90 }, {}, {}] };
}

await withBrowser(softwareGpu, async (browser) => {
  const window = await browser.open(growingPair());
  await window.press("Pause");
  await expectToOutlastRestart(browser, window);

  // The threads grow on into just the picture that a reload paints from scratch, seam and all.
  await window.press("Mist dish 1");
  await window.press("Fast");
  await window.until(() => document.querySelector("#dish-1").ariaLabel.includes("joined"));
  await sleep(300);
  await window.press("Pause");
  await sleep(500);
  const grown = await pictures(window);
  await window.press("Results");
  await window.press("Bench");
  await expectPictures(window, grown);
});

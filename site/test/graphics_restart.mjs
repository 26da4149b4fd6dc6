#!/usr/bin/env node
// Restarts Chromium's graphics, which wipes its canvases, and checks that the pictures come back.
import assert from "node:assert/strict";
import { writeFileSync } from "node:fs";
import { twoMatchGarden, sleep, withBrowser } from "./support/chromium.mjs";

const softwareGpu = [
  "--use-angle=swiftshader",
  "--enable-unsafe-swiftshader",
  "--ignore-gpu-blocklist",
  "--enable-gpu",
  "--disable-gpu-process-crash-limit",
];

// Each canvas's label and its colors, at 24 by 24. Reading a copy leaves the canvas on the GPU.
const pictures = (window) =>
  window.run(() =>
    [...document.querySelectorAll("canvas")].map((canvas) => {
      const pen = new OffscreenCanvas(24, 24).getContext("2d", { willReadFrequently: true });
      pen.imageSmoothingQuality = "high";
      pen.drawImage(canvas, 0, 0, 24, 24);
      return { label: canvas.ariaLabel, colors: [...pen.getImageData(0, 0, 24, 24).data] };
    }),
  );

// Waits for the window to show these pictures, give or take some blending.
async function expectPictures(window, wanted) {
  let wrong;
  for (let tries = 0; tries < 40 && wrong?.length != 0; tries++) {
    await sleep(500);
    const found = await pictures(window);
    const differs = ({ colors }, index) =>
      colors.some((color, at) => Math.abs(color - found[index].colors[at]) > 12);
    wrong = wanted.filter(differs).map(({ label }) => label);
  }

  assert.deepEqual(wrong, []);
}

// From now on, any canvas that's wiped says so, even if it isn't in the page. The browser may keep
// some canvases off the GPU, where they aren't wiped, and `spared` says which.
const watchCanvases = (window, spared) =>
  window.run((spared) => {
    globalThis.getContext ??= HTMLCanvasElement.prototype.getContext;
    HTMLCanvasElement.prototype.getContext = function (kind) {
      this.oncontextlost = () => (globalThis.wasWiped = true);
      const willReadFrequently = spared == (this.isConnected ? "shown" : "unshown");
      return globalThis.getContext.call(this, kind, { willReadFrequently });
    };
  }, spared);

async function expectToOutlastRestart(browser, window) {
  await sleep(500);
  const before = await pictures(window);
  assert.ok(before.every(({ colors }) => colors.some((color) => color > 0)));
  await window.run(() => (globalThis.wasWiped = false));
  await browser.send("Browser.crashGpuProcess");
  await window.until(() => globalThis.wasWiped);
  await expectPictures(window, before);
}

// Barn 1 and Barn 2 have grown for three hours in dish 1.
function growingPair() {
  const colonies = [
    { spore: 0, at: { x: -14, y: 40 }, sown_at: 0 },
    { spore: 1, at: { x: 14, y: -40 }, sown_at: 0 },
  ];
  return { ...twoMatchGarden(), dishes: [{ colonies, age: 90 }, {}, {}] };
}

await withBrowser(softwareGpu, async (browser) => {
  const { gpu } = await browser.send("SystemInfo.getInfo");
  if (gpu.featureStatus["2d_canvas"] != "enabled") {
    return writeFileSync(process.env.SKIP_FILE, "This Chromium keeps no canvas on the GPU.");
  }

  const window = await browser.open(growingPair());
  const repaintBench = async () => {
    for (const screen of ["Album", "Bench"]) await window.press(screen);
  };

  await window.press("Pause");
  for (const spared of ["shown", "unshown", "none"]) {
    await watchCanvases(window, spared);
    await repaintBench();
    await expectToOutlastRestart(browser, window);
  }

  // The threads grow on into just the picture that's painted from scratch, seam and all.
  for (const label of ["Mist dish 1", "Fast"]) await window.press(label);
  await window.until(() => document.querySelector("#dish-1").ariaLabel.includes("joined"));
  await sleep(300);
  await window.press("Pause");
  await sleep(500);
  const grown = await pictures(window);
  await repaintBench();
  await expectPictures(window, grown);

  // Every canvas comes back in the morning's dialog, on the other screens and in a closeup.
  // Threads are slow to paint on this GPU, so they stay off it.
  await watchCanvases(window, "unshown");
  await repaintBench();
  await window.press("Fast");
  await window.until(() => {
    document.querySelector(".thirsty .mist")?.click();
    return document.querySelector(".morning") != null;
  });
  const stops = [[], ["Back to the bench", "Album", "Agatha, Cobalt Willow"], ["Close", "Results"]];
  for (const labels of stops) {
    for (const label of labels) await window.press(label);
    await expectToOutlastRestart(browser, window);
  }
});

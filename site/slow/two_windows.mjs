#!/usr/bin/env node
// Plays in one real window while another runs the clock. Page tests can't, since their tabs hear of
// each other's saves at once. It takes about six minutes:
//
//     stet build && SITE=site/tmp/site site/slow/two_windows.mjs
import assert from "node:assert/strict";
import { twoMatchGarden, sleep, withBrowser } from "../test/support/chromium.mjs";

const isSown = (window) =>
  window.run(() => document.querySelector("#dish-2").ariaLabel != "Bare straw");

const bench = (window) =>
  window.run(() => [
    document.querySelector("time").textContent,
    ...[...document.querySelectorAll(".place")].map((place) => place.outerHTML),
  ]);

// Dismisses the window's toasts, and returns whether one said that something wasn't done.
const wasTold = (window) =>
  window.run(() => {
    const toasts = [...document.querySelectorAll(".toast")];
    for (const toast of toasts) toast.querySelector("button").click();
    return toasts.some((toast) => toast.textContent.includes("wasn't done"));
  });

// Sows or clears dish 2, and returns whether it should now be sown.
async function toggle(window) {
  const sows = !(await isSown(window));
  await window.press(sows ? "Sow in dish 2" : "Clear dish 2");
  return sows;
}

await withBrowser([], async ({ open }) => {
  const [one, other] = [await open(twoMatchGarden()), await open()];
  for (const label of ["Barn 1", "Sow in dish 1", "Barn 2", "Fast"]) await one.press(label);
  await other.press("Fast");

  const presses = { done: 0, told: 0, lost: 0 };
  for (let count = 0; count < 2000; count++) {
    if (count % 8 == 0) {
      await one.press("Mist dish 1");
      await sleep(100);
      await wasTold(one);
    }

    const sows = await toggle(one);
    await sleep(50 + Math.random() * 100);
    const outcome = async () =>
      (await isSown(one)) == sows ? "done" : (await wasTold(one)) ? "told" : "lost";
    presses[await outcome()] += 1;
  }

  console.log("Presses:", presses);
  for (const window of [one, other]) {
    await window.press("Pause");
    await sleep(500);
  }

  const benches = [await bench(one), await bench(other)];

  // A window that's closed can't say anything, so its press has to stay done.
  let lostOnClosing = 0;
  await other.press("Fast");
  await one.close();
  for (let count = 0; count < 12; count++) {
    const visitor = await open();
    for (const label of ["Pause", "Barn 2"]) await visitor.press(label);
    await other.press("Mist dish 1");
    await sleep(300);
    const stall = other.run(() => {
      for (const start = Date.now(); Date.now() - start < 1500; );
    });
    await sleep(300);
    const sows = await toggle(visitor);
    await visitor.close();
    await stall;
    await sleep(500);
    if ((await isSown(other)) != sows) lostOnClosing += 1;
  }

  console.log("Lost from a window that closed while the other was busy:", lostOnClosing);
  assert.equal(presses.lost + lostOnClosing, 0);
  assert.ok(presses.done > 1900);
  assert.deepEqual(...benches);
});

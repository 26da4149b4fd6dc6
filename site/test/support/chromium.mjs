// Drives the built site in Chromium, for what a page test can't do to a browser.
import { spawn } from "node:child_process";
import { once } from "node:events";
import { mkdtempSync, rmSync } from "node:fs";
import { readFile } from "node:fs/promises";
import { createServer } from "node:http";
import { tmpdir } from "node:os";
import { extname, join } from "node:path";
import { setTimeout as sleep } from "node:timers/promises";

export { sleep };

// Each wild strain has one set of spores. Barn 1 matches Barn 2 and Barn 3.
export function twoMatchGarden() {
  const spore = (mating_a, mating_b, pigment, drip) => ({ mating_a, mating_b, pigment, drip });
  const wild = [
    ["Barn", 2, 2, "woad", "feather"],
    ["Hedge", 2, 3, "madder", "beads"],
    ["Stable", 3, 3, "ochre", "spatter"],
  ];
  const strains = wild.map(([name, ...genes]) => ({
    name,
    couple: { first: spore(1, 1, "soot", "runs"), second: spore(...genes) },
  }));
  const sets = wild.map(([, a, b, pigment, drip], strain) => ({
    strain,
    sisters: [
      spore(1, 1, pigment, drip),
      spore(a, b, pigment, "runs"),
      spore(a, b, "soot", drip),
      spore(1, 1, "soot", "runs"),
    ],
  }));
  return { album: { strains, sets }, dishes: [{}, {}, {}] };
}

const types = { ".html": "text/html", ".js": "text/javascript", ".css": "text/css" };

// Serves $SITE, starts a browser, and stops both once `play` is over.
export async function withBrowser(flags, play) {
  const server = createServer(async (request, response) => {
    const name = request.url == "/" ? "index.html" : request.url;
    response.setHeader("content-type", types[extname(name)] ?? "text/plain");
    response.end(await readFile(join(process.env.SITE, name)).catch(() => " "));
  });
  await once(server.listen(0, "127.0.0.1"), "listening");
  const site = `http://127.0.0.1:${server.address().port}`;
  const profile = mkdtempSync(join(tmpdir(), "ink-cap-"));
  const chromium = spawn(
    process.env.CHROME_PATH ?? process.env.CHROME ?? "chromium",
    ["--headless", "--no-sandbox", "--remote-debugging-pipe", `--user-data-dir=${profile}`, ...flags],
    { stdio: ["ignore", "ignore", "ignore", "pipe", "pipe"] },
  );
  const exit = once(chromium, "exit");
  const send = connect(chromium);
  try {
    await play({ send, open: (garden) => openWindow(send, site, garden) });
  } finally {
    chromium.kill();
    await exit;
    server.close();
    rmSync(profile, { recursive: true, maxRetries: 10 });
  }
}

// Returns a function that makes a call of the DevTools protocol.
function connect(chromium) {
  const waiting = new Map();
  let unread = "";
  let calls = 0;
  chromium.stdio[4].setEncoding("utf8").on("data", (text) => {
    const messages = (unread + text).split("\0");
    unread = messages.pop();
    for (const message of messages.map((it) => JSON.parse(it))) waiting.get(message.id)?.(message);
  });
  return (method, params = {}, sessionId) =>
    new Promise((resolve, reject) => {
      const id = ++calls;
      const fail = (why) => reject(new Error(`${method}: ${why}`));
      setTimeout(fail, 120_000, "no answer").unref();
      waiting.set(id, ({ result, error }) => (error ? fail(error.message) : resolve(result)));
      chromium.stdio[3].write(JSON.stringify({ id, method, params, sessionId }) + "\0");
    });
}

// Opens the page in a window of its own, after saving `garden` if there's one.
async function openWindow(sendToBrowser, site, garden) {
  const { targetId } = await sendToBrowser("Target.createTarget", { url: "about:blank", newWindow: true });
  const { sessionId } = await sendToBrowser("Target.attachToTarget", { targetId, flatten: true });
  const send = (method, params) => sendToBrowser(method, params, sessionId);

  // Runs a function in the page.
  async function run(code, ...values) {
    const expression = `(${code})(...${JSON.stringify(values)})`;
    const answer = await send("Runtime.evaluate", { expression, awaitPromise: true, returnByValue: true });
    if (answer.exceptionDetails) throw new Error(answer.exceptionDetails.exception.description);
    return answer.result.value;
  }

  async function until(condition, ...values) {
    for (let tries = 0; !(await run(condition, ...values)); tries++) {
      if (tries == 600) throw new Error(`This never came true: ${condition}`);
      await sleep(100);
    }
  }

  // Presses the button that has this label, and returns false if it's disabled.
  const press = (label) =>
    run((label) => {
      const buttons = [...document.querySelectorAll("button")];
      const button = buttons.find((it) => (it.ariaLabel ?? it.textContent.trim()) == label);
      const isEnabled = !button.disabled;
      button.click();
      return isEnabled;
    }, label);

  const screen = { width: 1280, height: 800, deviceScaleFactor: 1, mobile: false };
  await send("Emulation.setDeviceMetricsOverride", screen);
  if (garden) {
    await send("Page.navigate", { url: `${site}/blank` });
    await run((text) => localStorage.setItem("garden", text), JSON.stringify(garden));
  }

  await send("Page.navigate", { url: site });
  await until(() => document.querySelector(".dish") != null);
  return { send, run, until, press, close: () => sendToBrowser("Target.closeTarget", { targetId }) };
}

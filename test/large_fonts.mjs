#!/usr/bin/env node
// Checks the controls under the print with larger default fonts. A page test can't set the browser's
// font, so this drives Chromium itself.
import assert from "node:assert/strict";
import { spawn } from "node:child_process";
import { once } from "node:events";
import fs from "node:fs";
import http from "node:http";
import os from "node:os";
import path from "node:path";
import { setTimeout as sleep } from "node:timers/promises";

const types = { ".html": "text/html", ".css": "text/css", ".js": "text/javascript", ".wasm": "application/wasm" };
const server = http.createServer((request, response) => {
  const file = path.join(process.env.SITE, new URL(request.url, origin).pathname);
  fs.readFile(file, (error, body) => {
    response.writeHead(error ? 404 : 200, { "content-type": types[path.extname(file)] ?? "" }).end(body);
  });
});
await once(server.listen(0, "127.0.0.1"), "listening");
const origin = `http://127.0.0.1:${server.address().port}`;

function findChromium() {
  const names = ["chromium", "chromium-browser", "google-chrome", "chrome-headless-shell"];
  const onPath = process.env.PATH.split(path.delimiter).flatMap((folder) => names.map((name) => path.join(folder, name)));
  return process.env.CHROME ?? process.env.CHROME_PATH ?? onPath.find(fs.existsSync) ?? assert.fail("Chromium wasn't found");
}

const profile = fs.mkdtempSync(path.join(os.tmpdir(), "large-fonts-"));
const chromium = spawn(findChromium(), [
  "--headless",
  "--no-sandbox",
  "--remote-debugging-pipe",
  `--user-data-dir=${profile}`,
  // Without a screen, it would say that it has no mouse.
  "--blink-settings=primaryPointerType=4,availablePointerTypes=4",
], { stdio: ["ignore", "ignore", "ignore", "pipe", "pipe"] });
process.on("exit", () => chromium.kill());
setTimeout(() => assert.fail("it took over five minutes"), 300_000).unref();

const replies = [];
const downloads = [];
let unread = "";
chromium.stdio[4].setEncoding("utf8").on("data", (text) => {
  const messages = (unread + text).split("\0");
  unread = messages.pop();
  for (const message of messages.map((it) => JSON.parse(it))) {
    if (message.method === "Browser.downloadWillBegin") downloads.push(message.params.suggestedFilename);
    replies[message.id]?.(message);
  }
});

async function send(method, params, sessionId) {
  const { result, error } = await new Promise((resolve) => {
    chromium.stdio[3].write(JSON.stringify({ id: replies.push(resolve) - 1, method, params, sessionId }) + "\0");
  });
  assert.equal(error, undefined);
  return result;
}

// Opens the first print. The speeds are all the same, so the search is over at once.
async function open(font, isTouch) {
  const { browserContextId } = await send("Target.createBrowserContext");
  await send("Browser.setDownloadBehavior", { behavior: "deny", eventsEnabled: true, browserContextId });
  const { targetId } = await send("Target.createTarget", { url: "about:blank", browserContextId });
  const { sessionId } = await send("Target.attachToTarget", { targetId, flatten: true });
  const tab = {
    send: (method, params) => send(method, params, sessionId),
    resize: (width, height) =>
      tab.send("Emulation.setDeviceMetricsOverride", { width, height, deviceScaleFactor: 1, mobile: false }),
    close: () => send("Target.disposeBrowserContext", { browserContextId }),
    async run(inPage) {
      const answer = await tab.send("Runtime.evaluate", { expression: `(${inPage})()`, returnByValue: true });
      assert.equal(answer.exceptionDetails, undefined);
      return answer.result.value;
    },
  };

  await tab.send("Page.enable");
  await tab.send("Page.setFontSizes", { fontSizes: { standard: font } });
  await tab.send("Emulation.setTouchEmulationEnabled", { enabled: isTouch });
  await tab.send("Emulation.setEmulatedMedia", { features: [{ name: "prefers-reduced-motion", value: "reduce" }] });
  await tab.send("Page.addScriptToEvaluateOnNewDocument", { source: `localStorage.speeds = '{"slowest":250,"fastest":250}'` });
  await tab.send("Page.navigate", { url: `${origin}/index.html` });
  while (!(await tab.run(() => document.querySelector(".layer .count") !== null))) await sleep(20);
  assert.deepEqual(
    await tab.run(() => [getComputedStyle(document.documentElement).fontSize, matchMedia("(pointer: fine)").matches]),
    [`${font}px`, !isTouch],
  );

  return tab;
}

// This runs in the page. It lists each way in which a control isn't whole, usable and in the clear.
function faults() {
  const box = (element) => element.getBoundingClientRect();
  const overlap = (a, b) =>
    Math.min(a.right, b.right) - Math.max(a.left, b.left) > 0.5 && Math.min(a.bottom, b.bottom) - Math.max(a.top, b.top) > 0.5;
  const name = (element) => element.ariaLabel ?? element.textContent.slice(0, 16);
  const controls = [...document.querySelectorAll(".tools :is(input, button, small:not(:empty))")];
  const parts = [...controls, ...document.querySelectorAll("main > header, .controls, .gallery, .easel, .print")];
  const page = document.documentElement;
  const rem = parseFloat(getComputedStyle(page).fontSize);
  const found = controls.length < 5 ? ["a control is missing"] : [];
  if (page.scrollWidth > page.clientWidth) found.push("the page scrolls sideways");
  for (const control of controls) {
    // Only on a phone does she have to scroll to them.
    scrollTo(0, 0);
    if (box(document.querySelector(".easel")).height > 0) scrollBy(0, box(control).bottom + 1 - innerHeight);
    const { left, right, top, bottom, width } = box(control);
    if (left < 0 || right > page.clientWidth || top < 0 || bottom > innerHeight) found.push(`${name(control)} is off the screen`);
    if (control.matches("input") ? width < 3 * rem : control.scrollWidth > control.clientWidth) {
      found.push(`${name(control)} is too narrow`);
    }

    for (const part of parts) {
      if (part !== control && overlap(box(control), box(part))) found.push(`${name(control)} meets ${name(part)}`);
    }
  }

  return found;
}

const failures = [];

async function check(tab, label, width, height) {
  await tab.resize(width, height);
  failures.push(...(await tab.run(faults)).map((fault) => `${label}, ${width} by ${height}: ${fault}`));
}

// With a mouse, a click on the middle of Download saves the print.
for (const font of [20, 24]) {
  const tab = await open(font, false);
  for (const [width, height] of [[1366, 768], [1440, 900], [1920, 1080]]) {
    await check(tab, `${font} px`, width, height);
    if (failures.length > 0) continue;
    while (await tab.run(() => document.querySelector(".tools .primary").disabled)) await sleep(20);
    const { x, y, width: across, height: down } = await tab.run(() =>
      document.querySelector(".tools .primary").getBoundingClientRect().toJSON()
    );
    for (const type of ["mousePressed", "mouseReleased"]) {
      await tab.send("Input.dispatchMouseEvent", { type, x: x + across / 2, y: y + down / 2, button: "left", clickCount: 1 });
    }

    while (downloads.length === 0) await sleep(20);
    assert.deepEqual(downloads.splice(0), ["lace-around-two-worlds.png"]);
  }

  await tab.close();
}

// This runs in the page. A layout is tightest beside a width where the style sheets change it.
function turningWidths() {
  const rem = parseFloat(getComputedStyle(document.documentElement).fontSize);
  const queries = [...document.styleSheets].flatMap((sheet) => [...sheet.cssRules]).map((rule) => rule.media?.mediaText);
  return [...queries.join().matchAll(/([\d.]+)(px|r?em)/g)].map(([, size, unit]) => Math.floor(size * (unit === "px" ? 1 : rem)));
}

// The same holds with any font, pointer and window, and with the longest words beside World size.
for (const font of [16, 17, 20, 22, 24]) {
  for (const isTouch of [false, true]) {
    const tab = await open(font, isTouch);
    await tab.run(() => {
      const slider = document.querySelector(".world-size input");
      slider.value = 3.75;
      slider.dispatchEvent(new Event("input", { bubbles: true }));

      // They take no part in the layout, and painting them at each size would take most of the time.
      for (const canvas of document.querySelectorAll(".print canvas")) canvas.style.display = "none";
    });

    const turns = await tab.run(turningWidths);
    assert.ok(turns.length > 0);
    const widths = new Set([390, 430, 480, 600, 820, 1280, 2560, ...turns.flatMap((width) => [width - 1, width, width + 1])]);
    for (const width of [...widths].filter((it) => it >= 390)) {
      for (const height of [360, 768, 1400]) await check(tab, `${font} px${isTouch ? " by touch" : ""}`, width, height);
    }

    await tab.close();
  }
}

await send("Browser.close");
await once(chromium, "exit");
server.close();
fs.rmSync(profile, { recursive: true, force: true, maxRetries: 5 });
for (const failure of failures) console.error(failure);
process.exitCode = failures.length > 0 ? 1 : 0;

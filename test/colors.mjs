#!/usr/bin/env node
// Checks that corrections really show in violet and digs in red, by looking at the built page's
// pixels. Page tests can't, since they see classes and not what the styles make of them.
import assert from "node:assert/strict";
import { spawn } from "node:child_process";
import { once } from "node:events";
import { mkdtempSync, readFileSync, rmSync } from "node:fs";
import { createServer } from "node:http";
import { tmpdir } from "node:os";
import { extname, join } from "node:path";

const types = { ".html": "text/html", ".js": "text/javascript", ".css": "text/css" };

function serveSite() {
  return createServer((request, response) => {
    const file = request.url === "/" ? "/index.html" : request.url.split("?")[0];
    try {
      const body = readFileSync(join(process.env.SITE, file));
      response.writeHead(200, { "content-type": types[extname(file)] ?? "image/svg+xml" }).end(body);
    } catch {
      response.writeHead(404).end();
    }
  }).listen(0, "127.0.0.1");
}

// Starts Chromium, and gives a function that sends it one DevTools command.
function startBrowser(profile) {
  const program = process.env.CHROME_PATH || process.env.CHROME || "chromium";
  const flags = ["--headless", "--no-sandbox", "--remote-debugging-pipe", "--window-size=1400,1100"];
  const browser = spawn(program, [...flags, `--user-data-dir=${profile}`], {
    stdio: ["ignore", "ignore", "ignore", "pipe", "pipe"],
    detached: true,
  });

  const waiting = new Map();
  let lastId = 0, unread = "";
  browser.stdio[4].setEncoding("utf8").on("data", (text) => {
    const messages = (unread + text).split("\0");
    unread = messages.pop();
    for (const message of messages.map((json) => JSON.parse(json))) waiting.get(message.id)?.(message);
  });

  const send = (method, params = {}, sessionId) => new Promise((resolve, reject) => {
    waiting.set(++lastId, ({ result, error }) => error ? reject(Error(error.message)) : resolve(result));
    browser.stdio[3].write(JSON.stringify({ id: lastId, method, params, sessionId }) + "\0");
  });

  return { browser, send };
}

// Runs in the page. Presses a button once it's there, and waits for the result to be drawn.
async function pressInPage(label) {
  const frame = () => new Promise(requestAnimationFrame);
  const find = () => [...document.querySelectorAll("button")]
    .find((button) => (button.ariaLabel ?? button.textContent.trim()) === label);
  while (!find()) await frame();
  find().click();
  await frame();
  await frame();
}

// Runs in the page. Waits for an element to be drawn.
async function waitInPage(selector) {
  while (!document.querySelector(selector)) await new Promise(requestAnimationFrame);
  await new Promise(requestAnimationFrame);
}

// Runs in the page. Finds the share of an element's pixels that are violet, and that are red, in a
// screenshot. Those are the pixels along its `line`, or in its `fill`, `stroke` or `box`.
async function sharesInPage(png, selector, where) {
  const bytes = Uint8Array.from(atob(png), (character) => character.charCodeAt(0));
  const picture = await createImageBitmap(new Blob([bytes]));
  const canvas = new OffscreenCanvas(picture.width, picture.height).getContext("2d");
  canvas.drawImage(picture, 0, 0);
  const { data } = canvas.getImageData(0, 0, picture.width, picture.height);

  const element = document.querySelector(selector);
  let places = [];
  if (where === "line") {
    for (let along = 0; along < element.getTotalLength(); along += 1) {
      places.push(element.getPointAtLength(along).matrixTransform(element.getScreenCTM()));
    }
  } else {
    const { left, right, top, bottom } = element.getBoundingClientRect();
    for (let y = top; y < bottom; y++) for (let x = left; x < right; x++) places.push(new DOMPoint(x, y));
  }

  if (where === "fill" || where === "stroke") {
    const toElement = element.getScreenCTM().inverse();
    const test = where === "fill" ? "isPointInFill" : "isPointInStroke";
    places = places.filter((place) => element[test](place.matrixTransform(toElement)));
  }

  // Marks run on past a drawing's edges, and the track's board shades what's outside one turn.
  if (where !== "box") {
    const drawing = element.ownerSVGElement;
    const { left, right } = (drawing.querySelector(".axle-line") ?? drawing).getBoundingClientRect();
    places = places.filter(({ x }) => left < x && x < right);
  }

  const pixels = places.map(({ x, y }) => 4 * (Math.floor(y) * picture.width + Math.floor(x)))
    .map((at) => data.subarray(at, at + 3));
  const share = (isColor) => pixels.filter(isColor).length / pixels.length;
  return {
    violet: share(([r, g, b]) => b > 200 && b > r + 30 && r > g + 20),
    red: share(([r, g, b]) => r > 200 && r > g + 100 && Math.abs(b - g) < 35),
  };
}

// Runs in the page. Presses the plan's button, and gives the file that it would download.
async function planInPage() {
  const addressOf = URL.createObjectURL;
  const file = await new Promise((resolve) => {
    URL.createObjectURL = (blob) => (resolve(blob), addressOf(blob));
    [...document.querySelectorAll("button")].find((button) => /Cutting plan/.test(button.textContent)).click();
  });
  return file.text();
}

// Runs in the plan. Whether its warning, in a real font, is on the sheet and below the track.
function warningFitsInPage() {
  const [sheet, track, warning] = ["svg", "#track", "text"]
    .map((selector) => document.querySelector(selector).getBoundingClientRect());
  return sheet.left < warning.left && warning.right < sheet.right
    && track.bottom < warning.top && warning.bottom < sheet.bottom;
}

async function checkColors(send, port) {
  const { targetId } = await send("Target.createTarget", { url: "about:blank" });
  const { sessionId } = await send("Target.attachToTarget", { targetId, flatten: true });
  const tab = (method, params) => send(method, params, sessionId);
  const run = async (code, ...values) => {
    const expression = `(${code})(...${JSON.stringify(values)})`;
    const reply = await tab("Runtime.evaluate", { expression, awaitPromise: true, returnByValue: true });
    if (reply.exceptionDetails) throw Error(reply.exceptionDetails.exception.description);
    return reply.result.value;
  };

  let png;
  const press = async (...labels) => {
    for (const label of labels) await run(pressInPage, label);
    png = (await tab("Page.captureScreenshot")).data;
  };

  const expectColor = async (color, least, selector, where) => {
    const share = (await run(sharesInPage, png, selector, where))[color];
    console.log(`${selector}: ${(share * 100).toFixed(1)}% ${color}`);
    assert(share >= least, `${selector} isn't ${color}`);
  };

  // With less motion, each door stands still at the far end.
  await tab("Emulation.setEmulatedMedia", {
    features: [{ name: "prefers-reduced-motion", value: "reduce" }],
  });
  await tab("Page.navigate", { url: `http://127.0.0.1:${port}/` });

  // The two colors mean nothing unless a door with no faults has neither.
  await press("Pink chalk", "Blue chalk", "White chalk", "Square");
  for (const drawing of ["#stone-board", "#scene", "#track-board"]) {
    assert.deepEqual(await run(sharesInPage, png, drawing, "box"), { violet: 0, red: 0 }, drawing);
  }

  // Nor has a touch-up that's being drawn. Each tool has an ink of its own, and the stone isn't faded.
  const inks = new Set();
  for (const tool of ["Add", "Remove"]) {
    await press(tool);
    const { x, y } = await run(() => document.querySelector(".axle-handle").getBoundingClientRect().toJSON());
    const mouse = (type, right, up) => tab("Input.dispatchMouseEvent", { type, button: "left", x: x + right, y: y - up });
    await mouse("mousePressed", 0, 60);
    for (const [right, up] of [[0, 150], [70, 150], [70, 60]]) await mouse("mouseMoved", right, up);
    await run(waitInPage, ".doing");
    await press();
    assert.deepEqual(await run(sharesInPage, png, "#stone-board", "box"), { violet: 0, red: 0 }, tool);
    inks.add(await run(() => getComputedStyle(document.querySelector(".pencil")).stroke));
    assert.equal(await run(() => getComputedStyle(document.querySelector("#stone-board .work")).opacity), "1");
    await mouse("mouseReleased", 70, 60);
    await press("Square");
  }

  assert.equal(inks.size, 2);

  await press("Moon");
  await expectColor("violet", 0.9, "#stone-board .hidden-outline", "line");
  await expectColor("violet", 0.9, "#stone-board .cut", "line");
  await expectColor("violet", 0.7, "#scene .cut", "line");
  await expectColor("violet", 0.02, ".note.correction", "box");

  // No preset has a sliver, so this opens a link to a square with a needle between two spokes.
  const needle = "guVEVY3C45CnAout-LI5kxE5kxEZlBE5kxEZlBEZlBEYMhmUERgjGRwlDxmUETmTERmUEYKLrfiyAABg";
  await run((fragment) => location.hash = fragment, needle);
  await run(waitInPage, ".sliver");
  await press();
  await expectColor("violet", 0.9, "#stone-board .sliver", "line");

  await press("Breakers");
  await expectColor("violet", 0.9, "#scene .corrected", "line");
  await expectColor("violet", 0.9, "#track-board .corrected", "line");

  await press("Triangle");
  await expectColor("red", 0.02, ".note.digs", "box");
  for (const drawing of ["#scene", "#track-board"]) {
    await expectColor("red", 0.7, `${drawing} .gouge`, "line");
    await expectColor("red", 0.3, `${drawing} .flags`, "fill");
  }

  await press("Show me");
  await expectColor("red", 0.003, ".lens .glass", "box");

  // The triangle's plan is opened by itself, as it would be for printing.
  await send("Browser.setDownloadBehavior", { behavior: "deny" });
  await tab("Page.navigate", { url: `data:image/svg+xml,${encodeURIComponent(await run(planInPage))}` });
  await run(waitInPage, "text");
  await press();
  await expectColor("red", 0.5, "#flags", "fill");
  await expectColor("red", 0.5, "#gouges", "stroke");
  assert.equal((await run(sharesInPage, png, "svg", "box")).violet, 0);
  assert(await run(warningFitsInPage), "the plan's warning doesn't fit");
}

const profile = mkdtempSync(join(tmpdir(), "colors-"));
const server = serveSite();
await once(server, "listening");
const { browser, send } = startBrowser(profile);
const tooLate = new Promise((_, reject) => setTimeout(reject, 120_000, Error("timed out")).unref());
try {
  await Promise.race([checkColors(send, server.address().port), tooLate]);
} finally {
  // Chromium's helpers outlive it and go on writing to the profile, so its whole group is ended.
  process.kill(-browser.pid, "SIGKILL");
  await once(browser, "exit");
  server.close();
  rmSync(profile, { recursive: true, force: true, maxRetries: 5 });
}

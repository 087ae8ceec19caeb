// Shows the built site in Chromium, for a script that looks at its pixels. Stet's page tests can save
// a screenshot, but can't read one.
import { spawn, spawnSync } from "node:child_process";
import { once } from "node:events";
import { mkdtemp, readFile, rm } from "node:fs/promises";
import { createServer } from "node:http";
import { tmpdir } from "node:os";
import { extname, join } from "node:path";

const contentTypes = { ".html": "text/html", ".css": "text/css", ".js": "text/javascript" };

async function serve(folder) {
  const server = createServer(async (request, response) => {
    const { pathname } = new URL(request.url, "http://127.0.0.1");
    const file = join(folder, pathname === "/" ? "index.html" : pathname);
    const body = await readFile(file).catch(() => null);
    response.writeHead(body ? 200 : 404, { "content-type": contentTypes[extname(file)] ?? "text/plain" });
    response.end(body);
  });
  await once(server.listen(0, "127.0.0.1"), "listening");
  return server;
}

function launch(profile) {
  const names = [process.env.CHROME, process.env.CHROME_PATH, "chromium", "chromium-browser", "google-chrome"];
  const program = names.find((name) => name && spawnSync(name, ["--version"]).status === 0);
  if (!program) throw new Error("This needs Chromium, on the PATH or in CHROME_PATH.");
  const flags = ["--headless", "--remote-debugging-pipe", "--disable-background-networking"];

  // Chromium's own sandbox doesn't run as root.
  if (process.getuid?.() === 0) flags.push("--no-sandbox");
  const stdio = ["ignore", "ignore", "ignore", "pipe", "pipe"];
  return spawn(program, [...flags, `--user-data-dir=${profile}`], { stdio, timeout: 300_000 });
}

// Gives a function that sends a DevTools command, and waits for its result.
function connect(chromium) {
  const waiting = new Map();
  let unread = "";
  chromium.on("exit", () => waiting.forEach((call) => call.reject(new Error("Chromium has quit."))));
  chromium.stdio[4].setEncoding("utf8").on("data", (text) => {
    const messages = (unread + text).split("\0");
    unread = messages.pop();
    for (const { id, result, error } of messages.map((message) => JSON.parse(message))) {
      if (error) waiting.get(id).reject(new Error(error.message));
      else waiting.get(id)?.resolve(result);
    }
  });
  return (method, params, sessionId) =>
    new Promise((resolve, reject) => {
      const id = waiting.size + 1;
      waiting.set(id, { resolve, reject });
      chromium.stdio[3].write(JSON.stringify({ id, method, params, sessionId }) + "\0");
    });
}

// This runs in the page. It gives a function for the [red, green, blue] that's seen at a point of an
// SVG element, in that element's own units.
async function readScreenshot(base64) {
  const image = await createImageBitmap(new Blob([Uint8Array.from(atob(base64), (c) => c.charCodeAt(0))]));
  const canvas = new OffscreenCanvas(image.width, image.height).getContext("2d", { willReadFrequently: true });
  canvas.drawImage(image, 0, 0);
  return (element, x, y) => {
    const at = new DOMPoint(x, y).matrixTransform(element.getScreenCTM());
    return [...canvas.getImageData(at.x * devicePixelRatio, at.y * devicePixelRatio, 1, 1).data.slice(0, 3)];
  };
}

// This runs in the page too. It waits for a button to appear, and is false if that's disabled.
async function click(label) {
  const find = () => [...document.querySelectorAll("button")].find((it) => it.textContent.trim() === label);
  while (!find()) await new Promise(requestAnimationFrame);
  if (find().disabled) return false;
  find().click();
  await new Promise(requestAnimationFrame);
  return true;
}

async function openTab(send, origin) {
  const { targetId } = await send("Target.createTarget", { url: "about:blank" });
  const { sessionId } = await send("Target.attachToTarget", { targetId, flatten: true });
  const command = (method, params) => send(method, params, sessionId);
  async function evaluate(expression) {
    const reply = await command("Runtime.evaluate", { expression, awaitPromise: true, returnByValue: true });
    if (reply.exceptionDetails) throw new Error(reply.exceptionDetails.exception.description);
    return reply.result.value;
  }

  const resize = (width, height) =>
    command("Emulation.setDeviceMetricsOverride", { width, height, deviceScaleFactor: 2, mobile: false });

  const setTouch = (enabled) => command("Emulation.setTouchEmulationEnabled", { enabled });

  // The map nearly fills this screen, which keeps the screenshots quick.
  await resize(700, 800);
  await command("Emulation.setEmulatedMedia", { features: [{ name: "prefers-reduced-motion", value: "reduce" }] });
  return {
    evaluate,
    resize,
    setTouch,
    visit: (address) => command("Page.navigate", { url: origin + address }),
    click: (label) => evaluate(`(${click})(${JSON.stringify(label)})`),

    // Drags a real finger between two points of the map, which the browser may take for a scroll.
    async swipe([x1, y1], [x2, y2]) {
      const { a, d, e, f } = await evaluate(`(({ a, d, e, f }) => ({ a, d, e, f }))(map.getScreenCTM())`);
      await setTouch(true);
      for (let step = 0; step <= 8; step++) {
        const at = { x: a * (x1 + ((x2 - x1) * step) / 8) + e, y: d * (y1 + ((y2 - y1) * step) / 8) + f };
        await command("Input.dispatchTouchEvent", { type: step ? "touchMove" : "touchStart", touchPoints: [at] });
      }

      await command("Input.dispatchTouchEvent", { type: "touchEnd", touchPoints: [] });
      await evaluate(`new Promise(requestAnimationFrame)`);
    },

    // Runs each check in the page, with a screenshot to read, and gives all their complaints.
    async look(checks, helpers) {
      const { data } = await command("Page.captureScreenshot", { optimizeForSpeed: true });
      const run = `(colorAt) => { ${helpers.join("\n")}; return [${checks}].flatMap((f) => f(colorAt)); }`;
      return evaluate(`(${readScreenshot})("${data}").then(${run})`);
    },
  };
}

export async function withTab(use) {
  const profile = await mkdtemp(join(tmpdir(), "pixels-"));
  const chromium = launch(profile);
  const exit = once(chromium, "exit");
  const server = await serve(process.env.SITE);
  try {
    await use(await openTab(connect(chromium), `http://127.0.0.1:${server.address().port}`));
  } finally {
    chromium.kill();
    await exit;
    server.close();
    await rm(profile, { recursive: true, force: true, maxRetries: 10 });
  }
}

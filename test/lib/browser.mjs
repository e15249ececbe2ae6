// Serves the built site on the loopback address, and drives Chromium through its debugging pipe.
import { spawn } from "node:child_process";
import { once } from "node:events";
import { existsSync, readFileSync } from "node:fs";
import { mkdtemp, readFile, rm } from "node:fs/promises";
import { createServer } from "node:http";
import { tmpdir } from "node:os";
import { delimiter, extname, join } from "node:path";

const contentTypes = { ".html": "text/html", ".js": "text/javascript", ".css": "text/css" };
const finder = readFileSync(new URL("finder.js", import.meta.url), "utf8");

// Calls `use` with a tab, in which finder.js and `preload` run before each page's own scripts. It's
// also given a function that kills the browser, starts it again, and returns a new tab.
export async function withTab(site, preload, use) {
  const server = await serve(site);
  const profile = await mkdtemp(join(tmpdir(), "dolls-"));
  let chromium, closed;
  const start = () => {
    chromium = launch(profile);
    closed = once(chromium, "close");
    return openTab(connect(chromium), server.address().port, finder + preload);
  };
  const crash = async () => {
    // This kills its whole process group, or its storage process would live to finish writing.
    process.kill(-chromium.pid, "SIGKILL");
    await closed;
    return start();
  };
  try {
    await use(await start(), crash);
  } finally {
    chromium?.kill();
    await closed;
    await rm(profile, { recursive: true, force: true, maxRetries: 10 });
  }
}

async function serve(site) {
  const server = createServer(async (request, response) => {
    const path = new URL(request.url, "http://site").pathname;
    const file = join(site, path === "/" ? "index.html" : path);
    if (!existsSync(file)) return response.writeHead(404).end();
    response.setHeader("content-type", contentTypes[extname(file)] ?? "text/plain");
    response.end(await readFile(file));
  });
  await once(server.unref().listen(0, "127.0.0.1"), "listening");
  return server;
}

function launch(profile) {
  const onPath = process.env.PATH.split(delimiter).flatMap((folder) =>
    ["chromium", "chromium-browser", "google-chrome"].map((name) => join(folder, name)),
  );
  const program = process.env.CHROME || process.env.CHROME_PATH || onPath.find(existsSync);
  if (!program) throw new Error("Put Chromium on the PATH, or set CHROME_PATH.");

  const flags = ["--headless", "--remote-debugging-pipe", "--disable-background-networking"];

  // Chromium's sandbox doesn't support root. It only loads this project's own page.
  if (process.getuid?.() === 0) flags.push("--no-sandbox");
  return spawn(program, [...flags, `--user-data-dir=${profile}`], {
    stdio: ["ignore", "ignore", "ignore", "pipe", "pipe"],
    detached: true,
    timeout: 180_000,
  });
}

// Returns a function that sends a command and waits for its answer. Each message ends in a zero.
function connect(chromium) {
  const waiting = new Map();
  let unread = "";
  chromium.stdio[4].setEncoding("utf8").on("data", (text) => {
    const messages = (unread + text).split("\0");
    unread = messages.pop();
    for (const { id, result, error } of messages.map((message) => JSON.parse(message))) {
      if (error) waiting.get(id)?.reject(new Error(error.message));
      else waiting.get(id)?.resolve(result);
    }
  });
  chromium.on("exit", () => waiting.forEach(({ reject }) => reject(new Error("Chromium ended."))));
  return (method, params, sessionId) =>
    new Promise((resolve, reject) => {
      const id = waiting.size + 1;
      waiting.set(id, { resolve, reject });
      chromium.stdio[3].write(JSON.stringify({ id, method, params, sessionId }) + "\0");
    });
}

async function openTab(send, port, preload) {
  const { targetId } = await send("Target.createTarget", { url: "about:blank" });
  const { sessionId } = await send("Target.attachToTarget", { targetId, flatten: true });
  await send("Page.enable", {}, sessionId);
  await send("Page.addScriptToEvaluateOnNewDocument", { source: preload }, sessionId);
  return {
    visit: (path) => send("Page.navigate", { url: `http://127.0.0.1:${port}${path}` }, sessionId),
    send: (method, params) => send(method, params, sessionId),
    allowAnyScript: () => send("Page.setBypassCSP", { enabled: true }, sessionId),
    async run(expression) {
      const options = { expression, awaitPromise: true, returnByValue: true, userGesture: true };
      const { result, exceptionDetails } = await send("Runtime.evaluate", options, sessionId);
      if (exceptionDetails) throw new Error(result.description);
      return result.value;
    },
  };
}

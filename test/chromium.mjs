// Opens the built site in a real Chromium, for what a page test's tab can't do.
import { spawn } from "node:child_process";
import { once } from "node:events";
import { mkdtemp, readFile, rm } from "node:fs/promises";
import { createServer } from "node:http";
import { tmpdir } from "node:os";
import { extname, join } from "node:path";
import { setTimeout as sleep } from "node:timers/promises";

const types = { ".html": "text/html", ".js": "text/javascript", ".css": "text/css" };

// Chromium's sandbox won't start as root, and it's shown only this site.
const always = ["--headless", "--no-sandbox", "--remote-debugging-pipe"];

async function serve(request, response) {
  const path = request.url === "/" ? "/index.html" : request.url;
  const body = await readFile(join(process.env.SITE, path)).catch(() => null);
  response.writeHead(body ? 200 : 404, { "content-type": types[extname(path)] ?? "" }).end(body);
}

// Returns a function that sends a DevTools command, and waits for its answer.
function connect(chromium) {
  const waiting = new Map();
  let [lastId, unread] = [0, ""];
  chromium.stdio[4].setEncoding("utf8").on("data", text => {
    const messages = (unread + text).split("\0");
    unread = messages.pop();
    for (const reply of messages.map(it => JSON.parse(it))) waiting.get(reply.id)?.(reply);
  });

  return async (method, params, sessionId) => {
    const id = ++lastId;
    chromium.stdio[3].write(JSON.stringify({ id, method, params, sessionId }) + "\0");
    const reply = await new Promise(resolve => waiting.set(id, resolve));
    if (reply.error) throw new Error(`${method}: ${reply.error.message}`);
    return reply.result;
  };
}

export async function eventually(seconds, what, isSo) {
  const deadline = Date.now() + seconds * 1000;
  while (!(await isSo())) {
    if (Date.now() > deadline) throw new Error(`after ${seconds} s, it isn't so that ${what}`);
    await sleep(100);
  }
}

// Each visit has a browser of its own, with nothing saved.
export async function visit(flags, steps) {
  const server = createServer(serve).listen(0, "127.0.0.1");
  const profile = await mkdtemp(join(tmpdir(), "goat-"));
  const chromium = spawn(
    process.env.CHROME_PATH ?? process.env.CHROME ?? "chromium",
    [...always, `--user-data-dir=${profile}`, ...flags],
    { stdio: ["ignore", "ignore", "ignore", "pipe", "pipe"], timeout: 240_000 },
  );
  const [tellBrowser, exit] = [connect(chromium), once(chromium, "exit")];
  try {
    const { targetId } = await tellBrowser("Target.createTarget", { url: "about:blank" });
    const { sessionId } = await tellBrowser("Target.attachToTarget", { targetId, flatten: true });
    const send = (method, params) => tellBrowser(method, params, sessionId);

    // Calls a function in the page.
    async function run(code, ...values) {
      const expression = `(${code})(...${JSON.stringify(values)})`;
      const options = { expression, returnByValue: true, awaitPromise: true };
      const answer = await send("Runtime.evaluate", options);
      if (answer.exceptionDetails) throw new Error(answer.result.description);
      return answer.result.value;
    }

    async function open() {
      await send("Page.navigate", { url: `http://127.0.0.1:${server.address().port}/` });
      await eventually(30, "it has loaded", () => run(() => !!document.querySelector("#board")));
    }

    await steps({ tellBrowser, send, run, open });
  } finally {
    tellBrowser("Browser.close");
    await exit;
    server.close();
    await rm(profile, { recursive: true, force: true, maxRetries: 5 });
  }
}

// Drives one tab of a headless Chromium, by its DevTools protocol.
import { spawn, spawnSync } from "node:child_process";
import { once } from "node:events";
import { mkdtempSync, rmSync } from "node:fs";
import { tmpdir } from "node:os";
import { join } from "node:path";

export function findChromium() {
  const names = [process.env.CHROME, process.env.CHROME_PATH, "chromium", "chromium-browser", "google-chrome"];
  return names.find((name) => name && spawnSync(name, ["--version"]).status === 0);
}

export async function withTab(chromium, use) {
  const profile = mkdtempSync(join(tmpdir(), "print-test-"));
  const flags = ["--headless", "--remote-debugging-pipe", "--disable-background-networking", `--user-data-dir=${profile}`];

  // Chromium won't start as root with its sandbox on. It loads only this project's own page.
  if (process.getuid?.() === 0) flags.push("--no-sandbox");

  // It quits when this pipe closes, so it can't outlive the script.
  const browser = spawn(chromium, flags, { stdio: ["ignore", "ignore", "ignore", "pipe", "pipe"] });
  const exited = once(browser, "exit");
  const waiting = [];
  let unread = "";
  browser.stdio[4].setEncoding("utf8").on("data", (chunk) => {
    const messages = (unread + chunk).split("\0");
    unread = messages.pop();
    for (const message of messages.map((text) => JSON.parse(text))) waiting[message.id]?.(message);
  });

  const send = async (method, params, sessionId) => {
    const reply = await new Promise((resolve) => {
      const id = waiting.push(resolve) - 1;
      browser.stdio[3].write(JSON.stringify({ id, method, params, sessionId }) + "\0");
    });
    if (reply.error) throw new Error(`${method}: ${reply.error.message}`);
    return reply.result;
  };

  try {
    const { targetId } = await send("Target.createTarget", { url: "about:blank" });
    const { sessionId } = await send("Target.attachToTarget", { targetId, flatten: true });
    const call = (method, params) => send(method, params, sessionId);

    // Runs a function in the page, and returns its result.
    const run = async (code, ...values) => {
      const expression = `(${code})(...${JSON.stringify(values)})`;
      const reply = await call("Runtime.evaluate", { expression, awaitPromise: true, returnByValue: true });
      if (reply.exceptionDetails) throw new Error(reply.result.description);
      return reply.result.value;
    };

    await use({ call, run });
  } finally {
    send("Browser.close");
    await exited;
    rmSync(profile, { recursive: true, force: true, maxRetries: 5 });
  }
}

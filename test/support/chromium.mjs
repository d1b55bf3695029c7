// Drives one tab of a headless Chromium, by its DevTools protocol.
import { spawn, spawnSync } from "node:child_process";
import { once } from "node:events";
import { mkdtempSync, rmSync, writeFileSync } from "node:fs";
import { tmpdir } from "node:os";
import { join } from "node:path";

export function chromiumOrSkip() {
  const names = [process.env.CHROME, process.env.CHROME_PATH, "chromium", "chromium-browser", "google-chrome"];
  const found = names.find((name) => name && spawnSync(name, ["--version"]).status === 0);
  if (found) return found;
  writeFileSync(process.env.SKIP_FILE, "Chromium wasn't found.");
  process.exit(0);
}

// A profile is the folder in which the browser keeps what a page has stored.
export async function withProfile(use) {
  const profile = mkdtempSync(join(tmpdir(), "page-test-"));
  try {
    await use(profile);
  } finally {
    rmSync(profile, { recursive: true, force: true, maxRetries: 5 });
  }
}

export async function withTab(chromium, profile, use, { endsInCrash = false } = {}) {
  const flags = ["--headless", "--remote-debugging-pipe", "--disable-background-networking", `--user-data-dir=${profile}`];

  // Chromium won't start as root with its sandbox on. It loads only this project's own page.
  if (process.getuid?.() === 0) flags.push("--no-sandbox");

  // It quits when this pipe closes, so it can't outlive the script. It's detached so that its
  // processes are a group, which a crash ends all at once.
  const browser = spawn(chromium, flags, { detached: true, stdio: ["ignore", "ignore", "ignore", "pipe", "pipe"] });
  const exited = once(browser, "exit");
  const waiting = [];
  let unread = "";
  browser.stdio[4].setEncoding("utf8").on("data", (chunk) => {
    const messages = (unread + chunk).split("\0");
    unread = messages.pop();
    for (const message of messages.map((text) => JSON.parse(text))) waiting[message.id]?.(message);
  });

  const send = async (method, params, sessionId) => {
    const reply = await new Promise((resolve) => {
      const id = waiting.push(resolve) - 1;
      browser.stdio[3].write(JSON.stringify({ id, method, params, sessionId }) + "\0");
    });
    if (reply.error) throw new Error(`${method}: ${reply.error.message}`);
    return reply.result;
  };

  try {
    const { targetId } = await send("Target.createTarget", { url: "about:blank" });
    const { sessionId } = await send("Target.attachToTarget", { targetId, flatten: true });
    const call = (method, params) => send(method, params, sessionId);

    // Runs a function in the page, and returns its result.
    const run = async (code, ...values) => {
      const expression = `(${code})(...${JSON.stringify(values)})`;
      const reply = await call("Runtime.evaluate", { expression, awaitPromise: true, returnByValue: true });
      if (reply.exceptionDetails) throw new Error(reply.result.description);
      return reply.result.value;
    };

    // Waits for a control with this text, and clicks it.
    const click = (label) => run(async (label) => {
      const find = () => [...document.querySelectorAll("button, label, [role=tab]")].find((it) => it.textContent.trim() === label);
      while (!find()) await new Promise(requestAnimationFrame);
      find().click();
      await new Promise(requestAnimationFrame);
    }, label);

    await use({ call, run, click });
  } finally {
    if (endsInCrash) process.kill(-browser.pid, "SIGKILL");
    else send("Browser.close");
    await exited;
  }
}

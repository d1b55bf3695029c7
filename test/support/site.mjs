// Serves the built page on the loopback address, for as long as the script runs, and works its ticks.
import { once } from "node:events";
import { existsSync, readFileSync } from "node:fs";
import { createServer } from "node:http";
import { extname, join } from "node:path";

const types = { ".html": "text/html", ".js": "text/javascript", ".css": "text/css" };

// These three run in the page. This one gives each of these households on the list that answer.
export function setAgreed(doors, hasAgreed) {
  for (const door of doors.split(" ")) {
    const box = document.querySelector(`[aria-label='Door ${door} has agreed']`);
    if (box && box.checked !== hasAgreed) box.click();
  }
}

export const namedDoors = () => [...new Set(document.querySelector(".printout").textContent.match(/(?<=door )\d+/g))].join(" ");

export async function setCause(report, cause) {
  document.querySelector(`[aria-label='Cause of ${report}']`).click();
  const find = () => [...document.querySelectorAll("[role=option]")].find((it) => it.textContent.trim() === cause);
  while (!find()) await new Promise(requestAnimationFrame);
  find().click();
  await new Promise(requestAnimationFrame);
}

// Returns the page's address.
export async function serveSite() {
  const server = createServer((request, response) => {
    const path = new URL(request.url, "http://localhost").pathname;
    const file = join(process.env.SITE, path === "/" ? "index.html" : path);
    if (!existsSync(file)) return response.writeHead(404).end();
    response.writeHead(200, { "content-type": types[extname(file)] ?? "" }).end(readFileSync(file));
  }).listen(0, "127.0.0.1").unref();
  await once(server, "listening");
  return `http://127.0.0.1:${server.address().port}/`;
}

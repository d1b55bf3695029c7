#!/usr/bin/env node
// Kills Chromium just after a withdrawal or a cause, and opens the page again. A page test can't.
import assert from "node:assert/strict";
import { setTimeout as sleep } from "node:timers/promises";
import { chromiumOrSkip, withProfile, withTab } from "./support/chromium.mjs";
import { namedDoors, serveSite, setAgreed, setCause } from "./support/site.mjs";

const chromium = chromiumOrSkip();
const url = await serveSite();

setTimeout(() => assert.fail("this took over three minutes"), 180_000).unref();

// This runs in the page.
function fillStorage() {
  for (let size = 1 << 22, at = 0; size >= 1; size >>= 1) {
    try {
      for (;;) localStorage.setItem(`filler-${at++}`, "x".repeat(size));
    } catch {}
  }
}

// The doors in `ticked` agree, and those in `late` do once any storage has been filled. Then 703
// withdraws, and just those in `kept` should be named after the crash.
async function checkCrash({ isFirstVisit, isFull, ticked, late = "", kept }) {
  const about = `on a ${isFirstVisit ? "first" : "later"} visit, with storage ${isFull ? "full" : "free"}, ticking ${ticked} ${late}`;
  await withProfile(async (profile) => {
    const visit = (use, options) => withTab(chromium, profile, async (tab) => {
      await tab.call("Page.navigate", { url });
      await tab.click("Evidence");
      await use(tab);
    }, options);

    const tick = ({ run }) => run(setAgreed, ticked, true);
    if (!isFirstVisit) await visit((tab) => tick(tab).then(() => sleep(1000)));

    await visit(async ({ run }) => {
      if (isFirstVisit) await tick({ run });
      assert.equal(await run(namedDoors), ticked);
      if (isFull) await run(fillStorage);
      await run(setAgreed, late, true);
      await run(setAgreed, "703", false);

      // That's long enough for Stet's copy to reach the disk, but not for the browser's own.
      await sleep(2000);
    }, { endsInCrash: true });

    // What a crash took comes back a moment after the page opens.
    await visit(async ({ run }) => {
      await sleep(1000);
      for (let tries = 0; tries < 100 && (await run(namedDoors)) !== kept; tries++) await sleep(100);
      assert.equal(await run(namedDoors), kept, `the doors that are printed after a crash ${about}`);
    });
  });
}

const [ticked, others] = ["104 207 703 808 1406", "104 207 808 1406"];
await checkCrash({ isFirstVisit: true, isFull: true, ticked: "703", kept: "" });
for (const isFirstVisit of [true, false]) {
  await checkCrash({ isFirstVisit, isFull: false, ticked, kept: others });

  // Full storage still takes a shorter list of ticks, so a withdrawal fails only after late ones.
  await checkCrash({ isFirstVisit, isFull: true, ticked, kept: others });
  await checkCrash({ isFirstVisit, isFull: true, ticked, late: "406 504", kept: "" });
}

// A cause outlasts a crash too, and doesn't bring back a tick that was withdrawn before it.
await withProfile(async (profile) => {
  const outcome = async (run) => `${await run(namedDoors)}, ${await run(() => document.querySelectorAll(".taken-off li").length)} off`;

  await withTab(chromium, profile, async ({ call, run, click }) => {
    await call("Page.navigate", { url });
    await click("Evidence");
    await run(setAgreed, "104 703", true);
    await run(setAgreed, "703", false);
    await click("Trace");
    await run(setCause, "Sewage smell at 1007, 18 Mar 2026", "Set aside");
    await sleep(2000);
  }, { endsInCrash: true });

  await withTab(chromium, profile, async ({ call, run, click }) => {
    await call("Page.navigate", { url });
    await click("Trace");
    for (let tries = 0; tries < 100 && (await outcome(run)) !== "104, 2 off"; tries++) await sleep(100);
    assert.equal(await outcome(run), "104, 2 off");
  });
});

#!/usr/bin/env node
// Presses Print in Chromium, and reads back the pages of the PDF. A page test can do neither.
import assert from "node:assert/strict";
import { chromiumOrSkip, withProfile, withTab } from "./support/chromium.mjs";
import { pageTexts } from "./support/pdf.mjs";
import { namedDoors, serveSite, setAgreed, setCause } from "./support/site.mjs";

const papers = { A4: { paperWidth: 8.27, paperHeight: 11.69 }, Letter: { paperWidth: 8.5, paperHeight: 11 } };
const agreeing = "104 107 207 303 506 608 703 808 1001 1101 1203 1301 1401 1406";

const chromium = chromiumOrSkip();
const url = await serveSite();

setTimeout(() => assert.fail("this took over three minutes"), 180_000).unref();

// A PDF has no spaces at the ends of lines, and has the quotation marks that a style adds.
const squeezed = (text) => text.normalize("NFKC").replace(/[\s“”"]/g, "");

await withProfile((profile) => withTab(chromium, profile, async ({ call, run, click }) => {
  const texts = async (selector) =>
    (await run((selector) => [...document.querySelectorAll(selector)].map((it) => it.textContent), selector)).map(squeezed);

  async function checkPrintout(name, reports) {
    await run(setAgreed, agreeing, true);
    assert.notEqual(await run(namedDoors), "", `${name} should name some households`);
    assert.notEqual((await texts(".panel .withheld")).length, 0, `${name} should withhold some`);

    const [preview] = await texts(".panel .sheet");
    const pieces = await texts(".panel .sheet :is(li, .lanes)");
    assert.equal((await texts(".panel .entries li")).length, reports);
    for (const [paper, size] of Object.entries(papers)) {
      const { data } = await call("Page.printToPDF", size);
      const pages = pageTexts(Buffer.from(data, "base64")).map(squeezed);
      const about = `${name}, on ${paper}`;
      assert.ok(pages.length > 1, `${about}, should need several pages`);
      assert.ok(!pages.includes(""), `${about}, has a blank page`);
      assert.ok(pages.join("") === preview, `${about}, should have just the preview's text, once`);
      for (const piece of pieces) assert.ok(pages.some((page) => page.includes(piece)), `${about}, splits ${piece}`);
    }
  }

  await call("Page.navigate", { url });
  await click("Evidence");
  await checkPrintout("The opening chain", 12);

  await click("Clusters");
  await click("Evidence");
  await checkPrintout("The first cluster", 35);

  // Every entry gets a line, so that there's one wherever a page ends.
  await click("Clusters");
  const pickers = await run(() => [...document.querySelectorAll("[aria-label^='Cause of']")].map((it) => it.ariaLabel));
  for (const picker of pickers) await run(setCause, picker.replace("Cause of ", ""), "Drain stack B");
  await click("Evidence");
  assert.deepEqual(await texts(".panel .found"), Array(35).fill(squeezed("Cause found by the council: Drain stack B.")));
  await checkPrintout("The first cluster, with its causes", 35);
  for (const control of ["Reports", "Clear all causes", "Clear them"]) await click(control);

  await click("Trace");
  await click("Only symptoms that fit");
  await run(() => {
    const slider = document.querySelector("[aria-label='Span of days']");
    slider.value = 60;
    slider.dispatchEvent(new Event("input", { bubbles: true }));
  });
  await click("Evidence");
  await checkPrintout("The whole log", 417);

  await click("Trace");
  await run(setCause, "Sewage smell at 1007, 18 Mar 2026", "Set aside");
  await click("Evidence");
  await checkPrintout("The whole log but one", 416);

  // Stet's look prints an open dialog in place of the page, and this one mustn't be.
  await click("Reports");
  await click("Clear all causes");
  const { data } = await call("Page.printToPDF", papers.A4);
  const printed = squeezed(pageTexts(Buffer.from(data, "base64")).join(""));
  assert.ok(printed === (await texts(".printout"))[0], "the question about causes shouldn't be printed");
  assert.ok(printed.endsWith(squeezed("The council's own inquiries took 1 report off this list.")));
  await click("Cancel");
  await click("Evidence");

  // This comes last, since nothing more can be printed while the browser's dialog is open.
  await run(() => {
    window.printouts = 0;
    addEventListener("beforeprint", () => window.printouts++);
  });
  await click("Print");
  assert.equal(await run(() => window.printouts), 1, "the Print button should start one printout");
}));

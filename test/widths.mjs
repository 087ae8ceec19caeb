#!/usr/bin/env node
// Checks that nothing runs off the side of a screen from 320 pixels up. A page test has no scroll
// bars, which take some of the width.
import assert from "node:assert/strict";
import { withTab } from "./support/browser.mjs";

// These are on both sides of each width where the layout changes.
const widths = [320, 330, 340, 350, 360, 375, 390, 430, 480, 481, 640, 768, 960, 961, 1024, 1366];

// This runs in the page. The page doesn't scroll sideways, each control and count is within the
// screen and its card, and its words are within it.
function nothingIsCutOff() {
  const { scrollWidth, clientWidth } = document.documentElement;
  const complaints = scrollWidth > clientWidth ? [`the page is ${scrollWidth} wide`] : [];
  const isWithin = (inner, outer) => inner.left > outer.left - 0.5 && inner.right < outer.right + 0.5;
  const parts = "button, input, #map, .count, .on-line, .picker, .sides span, .summary, .more, .toast, dialog, kbd";
  for (const part of document.querySelectorAll(parts)) {
    if (!part.checkVisibility()) continue;
    const box = part.getBoundingClientRect();
    const card = part.parentNode.closest("section, .tools, .toast")?.getBoundingClientRect() ?? box;
    const contents = new Range();
    contents.selectNodeContents(part);
    const words = part.matches("#map, input, .on-line, dialog") ? box : contents.getBoundingClientRect();
    const fits = isWithin(box, { left: 0, right: clientWidth }) && isWithin(box, card) && isWithin(words, box);
    if (!fits || (part.id !== "map" && part.scrollWidth > part.clientWidth)) {
      complaints.push(`"${part.ariaLabel ?? part.textContent}" is cut off`);
    }
  }

  return complaints;
}

await withTab(async (tab) => {
  async function expectFit(what) {
    for (const isTouch of [false, true]) {
      await tab.setTouch(isTouch);
      for (const width of widths) {
        await tab.resize(width, 640);
        for (const complaint of await tab.evaluate(`(${nothingIsCutOff})()`)) {
          console.error(`${what}, ${width} wide with a ${isTouch ? "finger" : "mouse"}: ${complaint}`);
          process.exitCode = 1;
        }
      }
    }

    await tab.resize(700, 800);
  }

  // A full map has the longest counts, and this link to one brings a warning too.
  await tab.visit(`/?map=${"dwdw".repeat(128)}-${"dwdw".repeat(128)}-1m85km8m8&rounds=1`);
  await tab.click("Knife");
  await tab.swipe([400, -300], [400, 300]);
  assert.deepEqual(await tab.evaluate(`[...document.querySelectorAll(".count")].map((it) => it.textContent)`),
    ["0 cats", "128 cats", "0 dogs", "128 dogs"]);
  await expectFit("A try that leaves a full map on one side");
  await tab.click("Move");
  await expectFit("A full map");

  await tab.click("Lopsided town");
  while (await tab.click("Cut again")) {
    await tab.evaluate(`document.querySelector("[aria-label='Previous piece']").click()`);
    await expectFit(await tab.evaluate(`document.querySelector(".picker").textContent`));
  }

  for (const button of ["Lined up", "Knife", "Clear", "Help"]) {
    await tab.click(button);
    await expectFit(`After ${button}`);
  }
});

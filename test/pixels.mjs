#!/usr/bin/env node
// Checks that what the page draws can really be seen. The page tests check where it's drawn.
import { withTab } from "./support/browser.mjs";

// Each check runs in the page, so it can use nothing else from this file.

// More than a third of each face shows its fur. Its eyes, ears and outline take up most of the rest.
function facesShow(colorAt) {
  return [...document.querySelectorAll("#map .dot")].flatMap((dot) => {
    const fur = dot.matches(".cat") ? [255, 196, 77] : [211, 241, 255];
    const seen = [];
    for (let x = -9; x <= 9; x++) {
      for (let y = -9; y <= 9; y++) if (Math.hypot(x, y) <= 9) seen.push(colorAt(dot, x, y));
    }

    const furry = seen.filter((color) => color.every((part, i) => Math.abs(part - fur[i]) < 30));
    return 3 * furry.length > seen.length ? [] : [`the face at ${dot.style.transform} is hidden`];
  });
}

await withTab(async (tab) => {
  async function expectSeen(what, layout, checks) {
    await tab.click(layout);
    for (const complaint of await tab.look(checks)) {
      console.error(`${what}, ${layout}: ${complaint}`);
      process.exitCode = 1;
    }
  }

  await tab.visit("/");
  for (const layout of ["Whole", "Apart", "Lined up"]) await expectSeen("The first town", layout, [facesShow]);
});

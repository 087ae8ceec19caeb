#!/usr/bin/env node
// Checks that what the page draws can really be seen. The page tests check where it's drawn.
import { withTab } from "./support/browser.mjs";

// Each check runs in the page, so it can use nothing else from this file.

// More than a third of each face shows its fur. Its eyes, ears and outline take up most of the rest.
function facesShow(colorAt) {
  return [...document.querySelectorAll("#map .dot")].flatMap((dot) => {
    const fur = dot.matches(".cat") ? [255, 196, 77] : [211, 241, 255];
    const seen = [];
    for (let x = -9; x <= 9; x++) {
      for (let y = -9; y <= 9; y++) if (Math.hypot(x, y) <= 9) seen.push(colorAt(dot, x, y));
    }

    const furry = seen.filter((color) => color.every((part, i) => Math.abs(part - fur[i]) < 30));
    return 3 * furry.length > seen.length ? [] : [`the face at ${dot.style.transform} is hidden`];
  });
}

// Going out from a dot the way that its drop points, the shard's color ends in a white point, which
// is beyond the drop's round part.
function dropsPoint(colorAt) {
  const hex = (color) => "#" + color.map((part) => part.toString(16).padStart(2, "0")).join("");
  return [...document.querySelectorAll("#map .pointer.exact")].flatMap((drop) => {
    // Another drop's rim may cross this one, so the color needn't reach right up to the point.
    let hasColor = false;
    for (let x = 13; x <= 34; x += 0.5) {
      hasColor ||= [-2, -1, 0, 1, 2].some((y) => hex(colorAt(drop, x, y)) === drop.getAttribute("fill"));
      if (hasColor && x >= 21 && hex(colorAt(drop, x, 0)) === "#ffffff") return [];
    }

    return [`the point of the drop at ${drop.parentNode.style.transform} is hidden`];
  });
}

await withTab(async (tab) => {
  async function expectSeen(what, layout, checks) {
    await tab.click(layout);
    for (const complaint of await tab.look(checks)) {
      console.error(`${what}, ${layout}: ${complaint}`);
      process.exitCode = 1;
    }
  }

  async function expectEachRoundSeen(map) {
    let round = 0;
    do {
      const what = `${map}, round ${++round}`;
      await expectSeen(what, "Whole", [facesShow, dropsPoint]);
      await expectSeen(what, "Apart", [facesShow, dropsPoint]);
      await expectSeen(what, "Lined up", [facesShow]);
    } while (await tab.click("Cut again"));
  }

  for (const scene of ["Lopsided town", "Rival camps", "Spiral", "The siege", "Odd numbers", "One street"]) {
    await tab.visit("/");
    await tab.click(scene);
    await expectEachRoundSeen(scene);
  }

  // Dots that a link stacks on one spot are packed round it, and odd numbers put some on every cut.
  for (const [cats, dogs] of [[7, 3], [31, 15], [127, 127]]) {
    await tab.visit(`/?map=${"dwdw".repeat(cats)}-${"dwdw".repeat(dogs)}`);
    await expectEachRoundSeen(`A throng of ${cats + dogs}`);
  }

  await tab.visit("/?map=d7dwdwdweldw-");
  await expectSeen("Three cats side by side", "Whole", [facesShow, dropsPoint]);
});

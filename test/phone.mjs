#!/usr/bin/env node
// Uses a real finger on a phone's screen, and checks that the cuts which it keeps are seen in gold.
import assert from "node:assert/strict";
import { withTab } from "./support/browser.mjs";
import { expectSeen, facesShow, goldShows, shardsShow } from "./support/checks.mjs";

await withTab(async (tab) => {
  await tab.resize(390, 844);
  await tab.visit("/?map=5kb4b4b4gob4m8b4-5kgob4gogogom8go&rounds=1");
  await tab.click("Knife");
  for (const x of [0, 200]) {
    await tab.swipe([x, -300], [x, 300]);
    assert.ok(await tab.click("Keep this cut"), `the line at x = ${x} can't be kept`);
    if (x === 0) await tab.click("Cut again");
  }

  await expectSeen(tab, "Two kept cuts and the knife", "Whole", [goldShows]);
  await tab.click("Move");
  for (const layout of ["Whole", "Apart", "Lined up"]) {
    await expectSeen(tab, "Two kept cuts", layout, [goldShows, facesShow, shardsShow]);
  }

  await tab.click("Lopsided town");
  while (await tab.click("Cut again"));
  await expectSeen(tab, "32 cards on a phone", "Lined up", [facesShow, shardsShow]);
  await tab.swipe([0, 300], [0, -300]);
  assert.ok(await tab.evaluate(`map.matches(".layout-lined_up")`), "a swipe gathered the line-up");
  assert.ok(await tab.evaluate(`map.parentNode.scrollTop > 100`), "a swipe didn't scroll the line-up");
});

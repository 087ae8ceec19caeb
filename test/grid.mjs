#!/usr/bin/env node
// Checks that the grid is seen where it should be, and that snapped maps can be seen as others can.
import assert from "node:assert/strict";
import { withTab } from "./support/browser.mjs";
import { dropsPointNearAxis, expectEachRoundSeen, expectSeen, facesShow, gridShows } from "./support/checks.mjs";

await withTab(async (tab) => {
  await tab.visit("/?map=5kb4b4b4gob4m8b4-5kgob4gogogom8go&rounds=1");
  assert.ok(await tab.click("Snap to grid"));

  // The knife hides the cut, which would cross where the check looks.
  await tab.click("Knife");
  await expectSeen(tab, "Two snapped rows", "Whole", [gridShows, facesShow]);

  await tab.visit(`/?map=${"m8dw".repeat(128)}-${"m8dw".repeat(128)}&rounds=1`);
  assert.ok(await tab.click("Snap to grid"));

  // At 32 shards, Apart draws one arrowhead with a blended pixel on its axis.
  await expectEachRoundSeen(tab, "A full throng, snapped", { dropsApart: { 5: dropsPointNearAxis } });
});

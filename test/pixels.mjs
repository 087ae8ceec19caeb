#!/usr/bin/env node
// Checks that what the page draws can really be seen. The page tests check where it's drawn.
import assert from "node:assert/strict";
import { withTab } from "./support/browser.mjs";
import { dropsPoint, expectEachRoundSeen, expectSeen, facesShow, loneDropShows, shardsShow } from "./support/checks.mjs";

await withTab(async (tab) => {
  for (const scene of ["Lopsided town", "Rival camps", "Spiral", "The siege", "Odd numbers", "One street"]) {
    await tab.visit("/");
    await tab.click(scene);
    await expectEachRoundSeen(tab, scene);
  }

  await tab.visit("/?map=9gdwdwf078f0dwdwbof0csdwakdw8cdw9gf078dw-f0f0csf0bodwf0dwg4dw8cf0&rounds=4");
  await expectSeen(tab, "Two snapped rows in 16 shards", "Apart", [facesShow]);

  await tab.visit("/?map=esmqcko0ad9deaidc6h2egk449eca1i2funx94ivd2ijg6hk948zgjnxksfudclxg4etchdnl7izf8is9ci5kt7ye79vktablifim4dafjfjh5jzcccnf7cvjhg3gkc1fmdfm9dz-ajekb7i19tgldccve8hlaiixd4gnb9fqdnh7d8euauh9b1f2e3dwbiei7xed8pap8yg06o7zcyhc7vf26vcb86bliiaciw999jcw7g84dadlcyb5acaw9tbp9mb0beabecf0be8pcgec997mb4dmdxfkaa8law7hbqf7ctbvb5c1dyd7afdq91bgdgc6a8g09oa2&rounds=5");
  await expectSeen(tab, "A surprise in 32 shards", "Apart", [facesShow]);

  await tab.visit("/?map=dwdw-&rounds=1");
  await expectSeen(tab, "A lone cat", "Whole", [loneDropShows]);

  await tab.visit("/?map=d7dwdwdweldw-&rounds=1");
  await expectSeen(tab, "Three cats side by side", "Whole", [facesShow, dropsPoint]);

  await tab.click("One street");
  await tab.click("Cut again");
  await expectSeen(tab, "A street with two hairlines", "Apart", [shardsShow]);

  // The note makes this window scroll. That's checked here, since a page test has no scroll bars.
  await tab.resize(1400, 876);
  const measure = () => tab.evaluate(`[document.documentElement.clientWidth, map.getBoundingClientRect().x]`);
  const [roomBefore, before] = await measure();
  await tab.click("Whole");
  const [room, after] = await measure();
  assert.ok(room < roomBefore, "the note no longer brings a scroll bar at this size");
  assert.equal(after, before, "the note's scroll bar moved the map");
});

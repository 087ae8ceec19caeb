#!/usr/bin/env node
// Does what pixels.mjs does, for maps whose dots are packed as tightly as they can be.
import { withTab } from "./support/browser.mjs";
import { expectEachRoundSeen, expectSeen, shardsShowOrAreNamed } from "./support/checks.mjs";

await withTab(async (tab) => {
  // Dots that a link stacks on one spot are packed round it, and odd numbers put some on every cut.
  for (const [cats, dogs] of [[7, 3], [31, 15], [127, 127]]) {
    await tab.visit(`/?map=${"dwdw".repeat(cats)}-${"dwdw".repeat(dogs)}&rounds=1`);
    await expectEachRoundSeen(tab, `A throng of ${cats + dogs}`);
  }

  // With a dot or two to a shard, the dots of a throng can cover one that the lead doesn't.
  for (let dots = 32; dots < 44; dots++) {
    const dogs = 3 * (dots % 6);
    await tab.visit(`/?map=${"dwdw".repeat(dots - dogs)}-${"dwdw".repeat(dogs)}&rounds=5`);
    await expectSeen(tab, `A throng of ${dots} in 32 shards`, "Whole", [shardsShowOrAreNamed]);
  }
});

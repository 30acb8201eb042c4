#!/usr/bin/env node
// No screen runs off either side, at font sizes from 16 to 24 and from 320 pixels wide. A layout is
// tightest where it begins, so this tries each width that the style sheets name.
import { expectSoon, openBrowser } from "./helpers/chromium.mjs";
import { fromAnn, linkFrom, photos } from "./helpers/road_66.mjs";
import { expectToFit } from "./helpers/width.mjs";

const tab = await openBrowser("player");

// This runs in the page.
function namedWidths(fontSize) {
  const rules = [...document.styleSheets].flatMap((sheet) => [...sheet.cssRules]);
  const queries = rules.map((rule) => rule.media?.mediaText ?? "").join().match(/width[^)]*/g);
  const lengths = [...queries.join().matchAll(/([\d.]+)(px|r?em)/g)];
  return lengths.map(([, number, unit]) => Math.floor(number * (unit === "px" ? 1 : fontSize)));
}

async function expectAlwaysToFit(screen, heights = [950]) {
  for (const fontSize of [16, 20, 24]) {
    const named = await tab.run(`(${namedWidths})(${fontSize})`);
    const widths = [320, 390, ...named.map((it) => it + 1)].filter((it) => it >= 320);
    for (const width of new Set(widths)) {
      for (const height of heights) await expectToFit(tab, screen, width, height, fontSize);
    }
  }
}

// Only the drive is laid out by the window's height too.
const tallAndShort = [950, 400];
const wide = "W".repeat(12);

await tab.visit(linkFrom(wide));
await tab.waitFor("Hit the road");
await expectAlwaysToFit("a challenge");
await tab.choose("Hit the road", "Take the exit");
await tab.visit(fromAnn);
await tab.waitFor("Take the photo");
await expectAlwaysToFit("a stop", tallAndShort);
await tab.choose("Take the photo", ...photos(4));
await tab.waitFor("Take the exit");
await expectAlwaysToFit("the highway", tallAndShort);

await tab.run(`document.querySelector("[aria-label=Rules]").click()`);
await tab.waitFor("Back to the road");
await expectAlwaysToFit("the rules");
await tab.choose("Back to the road", ...photos(1));

await tab.waitFor("Challenge a friend");
await tab.run(`document.querySelector("summary").click()`);
await expectAlwaysToFit("the album");
await tab.choose("Challenge a friend", "Copy the link");
await expectAlwaysToFit("the form for a challenge");

await tab.visit("/?road=8&c=b");
await expectSoon("the notice", async () => (await tab.texts("[role=alert]")) !== "", true);
await expectAlwaysToFit("the front page");
await tab.kill();

#!/usr/bin/env node
// A page test can't change the size of the browser's font. With a large one, the dashboard and the
// album still have to fit the window.
import { expectSoon, openBrowser } from "./helpers/chromium.mjs";
import { fromAnn, photos } from "./helpers/road_66.mjs";
import { expectToFit } from "./helpers/width.mjs";

const tab = await openBrowser("player");
await tab.visit("/?road=9");
await tab.choose("Hit the road", ...photos(5));
await tab.waitFor("Take the exit");
for (const fontSize of [20, 24]) {
  for (const width of [901, 960, 1024, 1280]) {
    await expectToFit(tab, "the dashboard", width, 950, fontSize);
    await expectSoon("the film", () => tab.texts(".film h3, .score"), "1 photo left, 31 stars");
    const shown = `[...document.querySelectorAll(".film li, .notebook li")]
      .filter((it) => it.checkVisibility()).length`;
    await expectSoon("the frames and the habits", () => tab.run(shown), 6 + 5);
  }
}

await tab.visit(fromAnn);
await tab.choose("Hit the road", "Take the exit");
await tab.waitFor("Take the photo");
await expectToFit(tab, "a stop", 390, 950, 24);
await tab.choose("Take the photo", ...photos(5));
await tab.waitFor("Drive a new road");
await expectToFit(tab, "the album", 320, 950, 24);
await tab.kill();

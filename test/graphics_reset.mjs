#!/usr/bin/env node
// A browser wipes every canvas when its graphics are reset, as after a driver's crash. Each screen
// has to come back looking exactly as it did.
import { expectSoon, openBrowser, settledPicture } from "./helpers/chromium.mjs";
import { photos } from "./helpers/road_66.mjs";

const browser = await openBrowser("player");

async function expectToOutlastReset(screen, button) {
  await browser.waitFor(button);
  const before = await settledPicture(browser.picture, 1000);
  await browser.resetGraphics();
  await expectSoon(`the picture of ${screen}`, browser.picture, before);
}

await browser.visit("/?road=66");
await expectToOutlastReset("the front page", "Hit the road");
await browser.choose("Hit the road");
await expectToOutlastReset("the highway", "Take the exit");
await browser.choose(...photos(1), "Take the exit");
await expectToOutlastReset("a stop, with a photo on the film", "Take the photo");
await browser.choose("Take the photo", ...photos(4));
await expectToOutlastReset("the album", "Drive a new road");
await browser.kill();

#!/usr/bin/env node
// A browser wipes every canvas when its graphics are reset, as after a driver's crash. Each screen
// has to come back looking exactly as it did.
import { setTimeout as sleep } from "node:timers/promises";
import { expectSoon, openBrowser } from "./chromium.mjs";

const browser = await openBrowser("player");

// Motion is off, so a screen stops changing soon after it's shown.
async function settledPicture() {
  const picture = await browser.picture();
  await sleep(1000);
  return picture === (await browser.picture()) ? picture : settledPicture();
}

async function expectToOutlastReset(screen, button) {
  await browser.waitFor(button);
  const before = await settledPicture();
  await browser.resetGraphics();
  await expectSoon(`the picture of ${screen}`, browser.picture, before);
}

const photo = ["Take the exit", "Take the photo"];

await browser.visit("/?road=66");
await expectToOutlastReset("the front page", "Hit the road");
await browser.choose("Hit the road");
await expectToOutlastReset("the highway", "Take the exit");
await browser.choose(...photo, "Take the exit");
await expectToOutlastReset("a stop, with a photo on the film", "Take the photo");
await browser.choose("Take the photo", ...photo, ...photo, ...photo, ...photo);
await expectToOutlastReset("the album", "Drive a new road");
await browser.kill();

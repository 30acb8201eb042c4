#!/usr/bin/env node
// A trip carries on from the same exit after the browser is killed, as a phone may do at any time.
import { expectSoon, openBrowser } from "./helpers/chromium.mjs";
import { photos } from "./helpers/road_66.mjs";

let browser = await openBrowser("player");
await browser.visit("/?road=66");

async function killAndExpect(selector, expected) {
  await expectSoon("before the kill", () => browser.texts(selector), expected);
  browser = await browser.killAndReopen();
  await browser.visit("/?road=66");
  await expectSoon("after the kill", () => browser.texts(selector), expected);
}

const dashboard = ".exit-number, .dashboard h3";

await browser.choose("Hit the road", ...photos(1), "Drive past", ...photos(1), "Drive past");
await killAndExpect(dashboard, "Exit 12, 4 photos left, Gas for 6 stops");

await browser.choose(...photos(4));
await killAndExpect(".total strong", "33 stars, 45 stars, 53 stars");
await browser.kill();

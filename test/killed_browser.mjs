#!/usr/bin/env node
// A trip carries on from the same exit after the browser is killed, as a phone may do at any time.
import { setTimeout as sleep } from "node:timers/promises";
import { expectSoon, openBrowser } from "./chromium.mjs";

let browser = await openBrowser("player");
await browser.visit("/?road=66");

async function killAndExpect(selector, expected) {
  await expectSoon("before the kill", () => browser.texts(selector), expected);

  // This is time enough to write to the disk, and far less than a browser takes by itself.
  await sleep(2000);
  await browser.kill();
  browser = await openBrowser("player");
  await browser.visit("/?road=66");
  await expectSoon("after the kill", () => browser.texts(selector), expected);
}

const dashboard = ".exit-number, .dashboard h3";
const photo = ["Take the exit", "Take the photo"];

await browser.choose("Hit the road", ...photo, "Drive past", ...photo, "Drive past");
await killAndExpect(dashboard, "Exit 12, 4 photos left, Gas for 6 stops");

await browser.choose(...photo, ...photo, ...photo, ...photo);
await killAndExpect(".total strong", "33 stars, 45 stars, 53 stars");
await browser.kill();

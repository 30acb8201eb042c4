#!/usr/bin/env node
// After a kill, a browser opens all its tabs together, and each puts back what the kill took. That
// mustn't cost a friend whose link is in one of them.
import { setTimeout as sleep } from "node:timers/promises";
import { expectSoon, openBrowser } from "./helpers/chromium.mjs";
import { fromAnn, fromBo, photos } from "./helpers/road_66.mjs";

let browser = await openBrowser("player");
const album = () => browser.texts(".races p");
await browser.visit("/?road=66");
await browser.choose("Hit the road", ...photos(6));
await browser.waitFor("Challenge a friend");

// The trip is on the disk after a quit, so the kill takes only Ann.
browser = await browser.quitAndReopen();
await browser.visit(fromAnn);
await expectSoon("before the kill", album, "Ann wins by 10 stars");

// The worst order is for Bo's tab to be drawn first, and to hear from the disk last.
browser = await browser.killAndReopen();
const others = await Promise.all([1, 2, 3].map(browser.openTab));
await browser.slowDown(3000);
await browser.visit(fromBo);
await browser.waitFor("Challenge a friend");
await Promise.all(["/?road=66", "/", "/"].map((address, place) => others[place].visit(address)));
await sleep(5000);

await expectSoon("the address", browser.search, "?road=66");
for (const tab of [browser, ...others]) {
  await expectSoon("the warnings", () => tab.texts("[role=alert]"), "");
}

await browser.visit("/?road=66");
await expectSoon("after a reload", album, "Ann wins by 10 stars, A dead heat with Bo");
await browser.kill();

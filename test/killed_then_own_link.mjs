#!/usr/bin/env node
// The player's own link adds nobody, even if the browser was killed just after they sent it.
import { expectSoon, openBrowser } from "./helpers/chromium.mjs";
import { fromBo, fromCy, photos, sendChallenge } from "./helpers/road_66.mjs";

let browser = await openBrowser("player");
await browser.visit("/?road=66");
await browser.choose("Hit the road", ...photos(6));
await browser.waitFor("Challenge a friend");

// The trip is on the disk after a quit, so the kill takes only the name.
browser = await browser.quitAndReopen();
await browser.visit("/?road=66");
await sendChallenge(browser, "Cy");

browser = await browser.killAndReopen();
await browser.visit(fromCy);
await expectSoon("the address", browser.search, "?road=66");
const album = () => browser.texts("[role=alert], h1, .races p");
await expectSoon("the album", album, "Aunt Prudence wins by 5 stars");
await browser.visit("/");
const friends = () => browser.texts("nav small, .record li");
await expectSoon("the front page", friends, "Aunt Prudence: 0 won, 0 tied, 1 lost");
await browser.visit(fromBo);
await expectSoon("Bo's album", album, "Aunt Prudence wins by 5 stars, A dead heat with Bo");
await browser.kill();

#!/usr/bin/env node
// The page tests only pretend that storage is full. This fills a real browser's, then makes room.
import { expectSoon, openBrowser } from "./helpers/chromium.mjs";
import { fromAnn } from "./helpers/road_66.mjs";

const browser = await openBrowser("player");
const warning = () => browser.texts("[role=alert]");
const warnsOfLoss = async () => (await warning()).includes("A reload will lose");
const fillStorage = () => browser.run(`
  for (let size = 1 << 23, ballast = ""; size > 0; size >>= 1) {
    try {
      localStorage.ballast = ballast + "x".repeat(size);
      ballast = localStorage.ballast;
    } catch {}
  }`);

await browser.visit("/?road=66");
await browser.choose("Hit the road", "Drive past");
await fillStorage();
await browser.choose("Drive past", "Take the exit");
await expectSoon("the warning", warnsOfLoss, true);

await browser.run(`localStorage.removeItem("ballast")`);
await browser.choose("Take the photo");
await expectSoon("the warning, once there's room", warning, "");
await browser.visit("/");
await expectSoon("the trip", () => browser.texts("nav span"), "Under way, with 5 photos left");

// A friend's trip is kept in the same way.
await fillStorage();
await browser.visit(fromAnn);
await expectSoon("Ann's warning", warnsOfLoss, true);
await browser.run(`localStorage.removeItem("ballast")`);
await browser.choose("Drive past");
await expectSoon("Ann's warning, once there's room", warning, "");
await browser.visit("/?road=66");
await expectSoon("the mirror", () => browser.texts(".mirror bdi"), "Prudence, Ann");
await browser.kill();

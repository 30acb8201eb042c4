#!/usr/bin/env node
// A link saves its friend as the page opens, which may be before what a crash took has come back.
// That mustn't cost a move, or an earlier friend.
import { setTimeout as sleep } from "node:timers/promises";
import { expectSoon, openBrowser } from "./helpers/chromium.mjs";
import { fromAnn, fromBo } from "./helpers/road_66.mjs";

let browser = await openBrowser("player");
const screen = () => browser.texts(".mirror bdi, .exit-number");

// Chromium writes its first saves to the disk after five seconds, and later ones more slowly.
await browser.visit("/?road=66");
await browser.choose("Hit the road");
await sleep(7000);
await browser.visit(fromAnn);
await browser.choose("Drive past");
await expectSoon("before the kill", screen, "Prudence, Ann, Exit 4");

browser = await browser.killAndReopen();
await browser.visit(fromBo);
await expectSoon("after the kill", screen, "Prudence, Ann, Bo, Exit 4");
await browser.visit("/?road=66");
await expectSoon("after a reload", screen, "Prudence, Ann, Bo, Exit 4");
await browser.kill();

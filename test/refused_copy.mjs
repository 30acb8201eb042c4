#!/usr/bin/env node
// A page test's browser always copies. This one refuses, and the page has to show the link.
import { expectSoon, openBrowser } from "./helpers/chromium.mjs";
import { fromBo, photos, sendChallenge } from "./helpers/road_66.mjs";

const browser = await openBrowser("player");

await browser.visit("/?road=66");
await browser.choose("Hit the road", ...photos(6));
await browser.run(`
  navigator.clipboard.writeText = () => Promise.reject(new DOMException("", "NotAllowedError"));
  document.execCommand = () => false;`);
await sendChallenge(browser, "Bo");

const shown = () => browser.run(`document.querySelector("dialog textarea")?.value`);
const origin = await browser.run("location.origin");
await expectSoon("the link", shown, origin + fromBo);
await browser.kill();

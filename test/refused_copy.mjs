#!/usr/bin/env node
// A page test's browser always copies. This one refuses, and the page has to show the link.
import { expectSoon, openBrowser } from "./chromium.mjs";

const browser = await openBrowser("player");
const photo = ["Take the exit", "Take the photo"];

await browser.visit("/?road=66");
await browser.choose("Hit the road", ...photo, ...photo, ...photo, ...photo, ...photo, ...photo);
await browser.choose("Challenge a friend");
await browser.waitFor("Copy the link");
await browser.run(`
  navigator.clipboard.writeText = () => Promise.reject(new DOMException("", "NotAllowedError"));
  document.execCommand = () => false;
  document.querySelector("input").value = "Bo";
  document.querySelector("input").dispatchEvent(new Event("input", { bubbles: true }));`);
await browser.choose("Copy the link");

const shown = () => browser.run(`document.querySelector("dialog textarea")?.value`);
const origin = await browser.run("location.origin");
await expectSoon("the link", shown, `${origin}/?road=66&c=fjpkbddcfjpkbsstgdjv`);
await browser.kill();

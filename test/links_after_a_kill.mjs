#!/usr/bin/env node
// A kill takes localStorage back to some earlier time, and the page gets the rest back a moment
// after it opens. Whichever time that is, each kind of link has to do as it does with nothing lost.
import { expectSoon, openBrowser, waitUntilSafeFromAKill } from "./helpers/chromium.mjs";
import { fromAnn, fromCy, linkFrom, photos, sendChallenge } from "./helpers/road_66.mjs";

const fromAnotherAnn = "/?road=66&c=dvbpnqnjdvbpngjngcjtjt";
const firstStands = "Ann's first trip stands. This link has a different one.";

const tab = await openBrowser("player");
const friends = ["Ann"];

async function expectAlbum(what, notice) {
  const lines = friends.map((name) => `${name} wins by 10 stars`);
  const search = notice ? fromAnotherAnn.slice(1) : "?road=66";
  const shown = async () => `${await tab.search()}: ${await tab.texts("[role=alert], .races p")}`;
  await expectSoon(what, shown, `${search}: ${(notice ? [notice, ...lines] : lines).join(", ")}`);
}

async function loseAllSince(earlier) {
  await tab.leavePage();
  await tab.restore(earlier);
}

async function expectToJoin(what, name) {
  friends.push(name);
  await expectAlbum(what);
  await waitUntilSafeFromAKill();
}

const times = { "the start": "{}" };
await tab.visit("/?road=66");
await tab.choose("Hit the road", ...photos(5), "Take the exit");
times["the last stop"] = await tab.stored();
await tab.choose("Take the photo");
times["the last photo"] = await tab.stored();
await sendChallenge(tab, "Cy");
times["the challenge"] = await tab.stored();
await tab.visit(fromAnn);
await expectAlbum("before any kill");
await waitUntilSafeFromAKill();

await tab.slowDown(200);
for (const [time, earlier] of Object.entries(times)) {
  for (const [link, notice] of [[fromCy], [fromAnn], [fromAnotherAnn, firstStands]]) {
    await loseAllSince(earlier);
    await tab.visit(link);
    await expectAlbum(`${link}, with all lost since ${time}`, notice);
  }

  const name = `Friend ${friends.length}`;
  await loseAllSince(earlier);
  await tab.visit(linkFrom(name));
  await expectToJoin(`a new friend, with all lost since ${time}`, name);
}

// With everything lost the road looks undriven, and a quick player can hit it.
await tab.slowDown(2000);
for (const [link, notice] of [[fromCy], [fromAnotherAnn, firstStands]]) {
  await loseAllSince("{}");
  await tab.visit(link);
  await tab.choose("Hit the road");
  await expectAlbum(`${link}, and a quick press`, notice);
}

await loseAllSince("{}");
await tab.visit(linkFrom("Zed"));
await tab.choose("Hit the road");
await expectToJoin("a new friend, and a quick press", "Zed");
await tab.visit("/?road=66");
await expectAlbum("at the end");
await tab.kill();

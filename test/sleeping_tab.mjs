#!/usr/bin/env node
// A frozen tab hears nothing until it wakes. By then the browser's data may have been deleted, and
// another tab may have begun a trip.
import { expectSoon, openBrowser } from "./helpers/chromium.mjs";
import { fromAnn, photos } from "./helpers/road_66.mjs";

// Returns a frozen tab that has finished road 66 with Ann, and a second tab.
async function fallAsleep(profile) {
  const sleeper = await openBrowser(profile);
  await sleeper.visit("/?road=66");
  await sleeper.choose("Hit the road", ...photos(6));
  await sleeper.visit(fromAnn);
  await expectSoon("Ann", () => sleeper.texts(".races p"), "Ann wins by 10 stars");
  await sleeper.visit("/");
  await sleeper.waitFor("Hit the road");
  await sleeper.freeze();
  return [sleeper, await sleeper.openTab()];
}

// Returns the number of the road that it picks.
async function wakeAndSetOut(sleeper) {
  await sleeper.wake();
  await sleeper.choose("Hit the road");
  await sleeper.waitFor("Drive past");
  return sleeper.run(`new URLSearchParams(location.search).get("road")`);
}

async function beginRoad8(tab) {
  await tab.visit("/?road=8");
  await tab.choose("Hit the road", "Drive past");
}

const list = (tab) => tab.texts("[role=alert], nav strong, nav small");
const drive = (tab) => tab.texts("[role=alert], .mirror bdi, .exit-number, .choices .primary");

async function sameRoadAfterDeletion() {
  const [sleeper, other] = await fallAsleep("same road");
  await other.deleteBrowsingData();
  await other.visit("/?road=66");
  await other.choose("Hit the road", "Take the exit");
  await sleeper.wake();
  const trips = () => sleeper.texts("[role=alert], nav strong, nav span, nav small");
  await expectSoon("once awake", trips, "Road 66, Under way, with 6 photos left");
  await wakeAndSetOut(sleeper);
  await expectSoon("the new trip", () => drive(other), "Prudence, Exit 2, Take the photo");
  await other.visit("/?road=66");
  await expectSoon("after a reload", () => drive(other), "Prudence, Exit 2, Take the photo");
  await sleeper.kill();
}

async function otherRoadAfterDeletion() {
  const [sleeper, other] = await fallAsleep("other road");
  await other.deleteBrowsingData();
  await beginRoad8(other);
  const picked = await wakeAndSetOut(sleeper);
  await sleeper.visit("/");
  await expectSoon("the trips", () => list(sleeper), `Road ${picked}, Road 8`);
  await sleeper.visit("/?road=66");
  await sleeper.choose("Hit the road");
  await expectSoon("road 66", () => drive(sleeper), "Prudence, Exit 2, Take the exit");
  await sleeper.kill();
}

async function nothingDeleted() {
  const [sleeper, other] = await fallAsleep("nothing deleted");
  await beginRoad8(other);
  const picked = await wakeAndSetOut(sleeper);
  await sleeper.visit("/");
  const all = `Road ${picked}, Road 8, Road 66, Top friend: Ann, with 50 stars`;
  await expectSoon("all the trips", () => list(sleeper), all);
  await sleeper.kill();
}

await Promise.all([sameRoadAfterDeletion(), otherRoadAfterDeletion(), nothingDeleted()]);

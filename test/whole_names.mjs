#!/usr/bin/env node
// A name is clipped to its line, which mustn't cost an ordinary one any of its accents.
import { expectSoon, openBrowser } from "./helpers/chromium.mjs";
import { driveForScreens, screensWith, settledPictureAround } from "./helpers/names.mjs";

const tab = await openBrowser("player");
const trips = await driveForScreens(tab);
const unclip = `document.querySelectorAll("bdi").forEach((it) => it.style.overflow = "visible")`;

for (const name of ["Zoë", "Nguyễn", "דן", "jÅSA Naï"]) {
  for await (const [screen, lines] of screensWith(tab, trips, name)) {
    const lacking = `[...document.querySelectorAll("${lines}")]
      .filter((it) => !it.innerText.includes("${name}")).length`;
    await expectSoon(`the lines of ${screen} without ${name}`, () => tab.run(lacking), 0);
    const clipped = await settledPictureAround(tab, ".none");
    await tab.run(unclip);
    await expectSoon(`${screen}, with ${name} unclipped`, tab.picture, clipped);
  }
}

await tab.kill();

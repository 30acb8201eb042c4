#!/usr/bin/env node
// A name is clipped to its line, which mustn't cost an ordinary one any of its accents.
import { expectSoon } from "./chromium.mjs";
import { screensWith, settledPicture, tab } from "./names.mjs";

const unclip = `document.querySelectorAll("bdi").forEach((it) => it.style.overflow = "visible")`;

for (const name of ["Zoë", "Nguyễn", "דן", "jÅSA Naï"]) {
  for await (const [screen, lines] of screensWith(name)) {
    const lacking = `[...document.querySelectorAll("${lines}")]
      .filter((it) => !it.innerText.includes("${name}")).length`;
    await expectSoon(`the lines of ${screen} without ${name}`, () => tab.run(lacking), 0);
    const clipped = await settledPicture(".none");
    await tab.run(unclip);
    await expectSoon(`${screen}, with ${name} unclipped`, tab.picture, clipped);
  }
}

await tab.kill();

#!/usr/bin/env node
// Wherever a friend's name is shown, it keeps to its line, and leaves the words around it alone.
import { expectSoon, openBrowser } from "./helpers/chromium.mjs";
import {
  driveForScreens, pictureAround, screensWith, settledPictureAround,
} from "./helpers/names.mjs";

const manyAccents = String.fromCodePoint(...Array.from({ length: 20 }, (_, it) => 0x300 + it));

const names = {
  "600 accents": "A" + "\u0301".repeat(600),
  "an override of direction": "\u202eEve",
  "ten line feeds": "A" + "\n".repeat(10) + "B",
  "marks above and below": `A${manyAccents.repeat(30)}A${"\u0325".repeat(600)}`,
  "stray isolates": "\u2069\u202eEve\u2067\u2067",
  "every other line break": "A\r\n\v\f\u0085\u2028\u2029\u001c\u202eBo",
  "other scripts and fonts": "דן 🦞 سارة",
};

// This runs in the page. Each English letter or digit has to be to the right of the one before it.
function linesOutOfOrder(lines) {
  return [...document.querySelectorAll(lines)].filter((line) => {
    const places = [];
    const texts = document.createTreeWalker(line, NodeFilter.SHOW_TEXT);
    while (texts.nextNode()) {
      for (const { index } of texts.currentNode.data.matchAll(/[a-z0-9]/gi)) {
        const range = new Range();
        range.setStart(texts.currentNode, index);
        range.setEnd(texts.currentNode, index + 1);
        places.push(range.getBoundingClientRect().left);
      }
    }

    return places.some((place, index) => place < places[index - 1]);
  }).map((line) => line.innerText).join(", ");
}

const tab = await openBrowser("player");
const trips = await driveForScreens(tab);

const ordinary = {};
for await (const [screen, lines] of screensWith(tab, trips, "Ann")) {
  ordinary[screen] = await settledPictureAround(tab, lines);
}

// Apart from the lines that have the name, each screen has to look just as it does with Ann.
for (const [title, name] of Object.entries(names)) {
  for await (const [screen, lines] of screensWith(tab, trips, name)) {
    const backwards = () => tab.run(`(${linesOutOfOrder})("${lines}")`);
    await expectSoon(`what reads backwards in ${screen}, with ${title}`, backwards, "");
    const rest = () => pictureAround(tab, lines);
    await expectSoon(`the rest of ${screen}, with ${title}`, rest, ordinary[screen]);
  }
}

await tab.kill();

#!/usr/bin/env node
// Wherever a friend's name is shown, it keeps to its line, and leaves the words around it alone.
import { expectToSpoilNothing, tab } from "./names.mjs";

const manyAccents = String.fromCodePoint(...Array.from({ length: 20 }, (_, it) => 0x300 + it));

const names = {
  "600 accents": "A" + "\u0301".repeat(600),
  "an override of direction": "\u202eEve",
  "ten line feeds": "A" + "\n".repeat(10) + "B",
  "marks above and below": `A${manyAccents.repeat(30)}A${"\u0325".repeat(600)}`,
  "stray isolates": "\u2069\u202eEve\u2067\u2067",
  "every other line break": "A\r\n\v\f\u0085\u2028\u2029\u001c\u202eBo",
  "other scripts and fonts": "דן 🦞 سارة",
};

for (const [title, name] of Object.entries(names)) await expectToSpoilNothing(title, name);
await tab.kill();

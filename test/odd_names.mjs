#!/usr/bin/env node
// Wherever a friend's name is shown, it keeps to its own line, and leaves the words around it alone.
import { expectToSpoilNothing, tab } from "./names.mjs";

const names = {
  "600 accents": "A" + "\u0301".repeat(600),
  "an override of direction": "\u202eEve",
  "ten line feeds": "A" + "\n".repeat(10) + "B",
};

for (const [title, name] of Object.entries(names)) await expectToSpoilNothing(title, name);
await tab.kill();

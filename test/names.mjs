// How the scripts look at a friend's name, on every screen that shows it.
import { setTimeout as sleep } from "node:timers/promises";
import { expectSoon, openBrowser } from "./chromium.mjs";
import { bosTrip, linkFrom, sixPhotos } from "./road_66.mjs";

export const tab = await openBrowser("player");
const stored = () => tab.run("JSON.stringify(localStorage)");

await tab.visit("/?road=66");
await tab.choose("Hit the road", ...sixPhotos.slice(0, -1));
const underWay = await stored();
await tab.choose("Take the photo");
const finished = await stored();
await tab.resize(800, 3000, 16);

async function openWith(saved, link) {
  await tab.visit("/icon.svg");
  await expectSoon("leaving the page", () => tab.run("location.pathname"), "/icon.svg");
  await tab.deleteBrowsingData();
  await tab.run(`Object.assign(localStorage, ${saved})`);
  await tab.visit(link);
}

const waitForOne = (selector) =>
  expectSoon(selector, () => tab.run(`!!document.querySelector("${selector}")`), true);

// Shows each screen in turn, and yields its title and a selector for the lines that have the name.
export async function* screensWith(name) {
  await openWith("{}", linkFrom(name));
  await waitForOne(".challenger");
  yield ["the challenge", ".challenger"];

  await openWith(underWay, linkFrom(name));
  await expectSoon("the address", () => tab.run("location.search"), "?road=66");
  await tab.visit(linkFrom(name, bosTrip));
  await waitForOne("[role=alert]");
  await tab.waitFor("Take the photo");
  yield ["the drive", "[role=alert], .mirror li:last-child .who"];

  await openWith(finished, linkFrom(name));
  await waitForOne(".races");

  // The table is scrolled to the friend's column. Its scroll bar would vary with the name's width.
  await tab.run(`document.querySelector("details").open = true;
    document.querySelectorAll("details div").forEach((it) => (it.style.scrollbarWidth = "none"));
    document.querySelector("thead th:last-child").scrollIntoView()`);
  yield ["the album", ".races p, .others section:nth-child(2) h2, thead th:nth-last-child(2)"];

  await tab.run(`document.querySelector("[aria-label='Front page']").click()`);
  await waitForOne(".record");
  yield ["the front page", "nav small, .record li:last-child"];
}

// This runs in the page. It hides the scenery, and the table's rows, which a name's width moves.
function coverLines(lines) {
  for (const it of document.querySelectorAll(".windshield, .snapshot, tbody, .cover")) {
    it.style.visibility = "hidden";
  }

  const rows = [...document.querySelectorAll(lines)].map((it) => it.getBoundingClientRect());
  const chart = document.querySelector(".chart")?.getBoundingClientRect();
  if (chart) rows.push({ top: chart.top + 343, bottom: chart.top + 369 });
  for (const { top, bottom } of rows) {
    const cover = document.body.appendChild(document.createElement("div"));
    const [from, to] = [Math.floor(top), Math.ceil(bottom)];
    cover.className = "cover";
    cover.style.cssText = `position: fixed; z-index: 9999; inset: ${from}px 0 auto;
      height: ${to - from}px; background: black`;
  }
}

// A picture of the screen with these lines, and the friend's row of the chart, blacked out.
async function pictureAround(lines) {
  await tab.run(`document.activeElement.blur(); (${coverLines})("${lines}")`);
  return tab.picture();
}

// This runs in the page. Each English letter or digit has to be to the right of the one before it.
function linesOutOfOrder(lines) {
  return [...document.querySelectorAll(lines)].filter((line) => {
    const places = [];
    const texts = document.createTreeWalker(line, NodeFilter.SHOW_TEXT);
    while (texts.nextNode()) {
      for (const { index } of texts.currentNode.data.matchAll(/[a-z0-9]/gi)) {
        const range = new Range();
        range.setStart(texts.currentNode, index);
        range.setEnd(texts.currentNode, index + 1);
        places.push(range.getBoundingClientRect().left);
      }
    }

    return places.some((place, index) => place < places[index - 1]);
  }).map((line) => line.innerText).join(", ");
}

export async function settledPicture(lines) {
  const picture = await pictureAround(lines);
  await sleep(300);
  return picture === (await pictureAround(lines)) ? picture : settledPicture(lines);
}

const ordinary = {};
for await (const [screen, lines] of screensWith("Ann")) {
  ordinary[screen] = await settledPicture(lines);
}

// Apart from the lines that have the name, each screen has to look just as it does with Ann.
export async function expectToSpoilNothing(title, name) {
  for await (const [screen, lines] of screensWith(name)) {
    const backwards = () => tab.run(`(${linesOutOfOrder})("${lines}")`);
    await expectSoon(`what reads backwards in ${screen}, with ${title}`, backwards, "");
    const rest = () => pictureAround(lines);
    await expectSoon(`the rest of ${screen}, with ${title}`, rest, ordinary[screen]);
  }
}

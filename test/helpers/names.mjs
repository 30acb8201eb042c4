// How the scripts look at a friend's name, on every screen that shows it.
import { expectSoon, settledPicture } from "./chromium.mjs";
import { bosTrip, linkFrom, photos } from "./road_66.mjs";

// Drives road 66, and returns what was stored at its last stop and at its end, for `screensWith`.
export async function driveForScreens(tab) {
  await tab.visit("/?road=66");
  await tab.choose("Hit the road", ...photos(5), "Take the exit");
  const underWay = await tab.stored();
  await tab.choose("Take the photo");
  const finished = await tab.stored();

  // This is tall enough for the whole album to be in a picture.
  await tab.resize(800, 3000, 16);
  return { underWay, finished };
}

async function openWith(tab, stored, link) {
  await tab.leavePage();
  await tab.deleteBrowsingData();
  await tab.restore(stored);
  await tab.visit(link);
}

const waitForOne = (tab, selector) =>
  expectSoon(selector, () => tab.run(`!!document.querySelector("${selector}")`), true);

// Shows each screen in turn, and yields its title and a selector for the lines that have the name.
export async function* screensWith(tab, { underWay, finished }, name) {
  await openWith(tab, "{}", linkFrom(name));
  await waitForOne(tab, ".challenger");
  yield ["the challenge", ".challenger"];

  await openWith(tab, underWay, linkFrom(name));
  await expectSoon("the address", tab.search, "?road=66");
  await tab.visit(linkFrom(name, bosTrip));
  await waitForOne(tab, "[role=alert]");
  await tab.waitFor("Take the photo");
  yield ["the drive", "[role=alert], .mirror li:last-child .who"];

  await openWith(tab, finished, linkFrom(name));
  await waitForOne(tab, ".races");

  // The table is scrolled to the friend's column. Its scroll bar would vary with the name's width.
  await tab.run(`document.querySelector("details").open = true;
    document.querySelectorAll("details div").forEach((it) => (it.style.scrollbarWidth = "none"));
    document.querySelector("thead th:last-child").scrollIntoView()`);
  yield ["the album", ".races p, .others section:nth-child(2) h2, thead th:nth-last-child(2)"];

  await tab.run(`document.querySelector("[aria-label='Front page']").click()`);
  await waitForOne(tab, ".record");
  yield ["the front page", "nav small, .record li:last-child"];
}

// This runs in the page. It hides the scenery, and the table's rows, which a name's width moves.
function coverLines(lines) {
  for (const it of document.querySelectorAll(".windshield, .snapshot, tbody, .cover")) {
    it.style.visibility = "hidden";
  }

  const rows = [...document.querySelectorAll(lines)].map((it) => it.getBoundingClientRect());

  // As art/chart.stet draws it, the chart's row for "You" is centered 304 pixels down. Prudence's
  // comes next, and then the friend's.
  const [yourMiddle, rowHeight] = [304, 26];
  const chart = document.querySelector(".chart")?.getBoundingClientRect();
  if (chart) {
    const middle = chart.top + yourMiddle + 2 * rowHeight;
    rows.push({ top: middle - rowHeight / 2, bottom: middle + rowHeight / 2 });
  }

  for (const { top, bottom } of rows) {
    const cover = document.body.appendChild(document.createElement("div"));
    const [from, to] = [Math.floor(top), Math.ceil(bottom)];
    cover.className = "cover";
    cover.style.cssText = `position: fixed; z-index: 9999; inset: ${from}px 0 auto;
      height: ${to - from}px; background: black`;
  }
}

// A picture of the screen with these lines, and the friend's row of the chart, blacked out.
export async function pictureAround(tab, lines) {
  await tab.run(`document.activeElement.blur(); (${coverLines})("${lines}")`);
  return tab.picture();
}

export const settledPictureAround = (tab, lines) =>
  settledPicture(() => pictureAround(tab, lines), 300);

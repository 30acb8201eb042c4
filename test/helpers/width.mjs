// This runs in the page. What's in the table may lie off the side, since that scrolls by itself.
function findStrays() {
  const { clientWidth, scrollWidth } = document.documentElement;
  const isOff = (box) => box.width > 0 && (box.left < -0.5 || box.right > clientWidth + 0.5);
  const strays = scrollWidth > clientWidth ? ["the page"] : [];
  for (const element of document.body.querySelectorAll(":not(table, table *, .sr-only)")) {
    if (!element.checkVisibility()) continue;
    const boxes = [element.getBoundingClientRect()];
    const { overflowX } = getComputedStyle(element);
    for (const text of element.childNodes) {
      if (text.nodeType !== Node.TEXT_NODE || overflowX !== "visible") continue;
      const range = new Range();
      range.selectNode(text);
      boxes.push(range.getBoundingClientRect());
    }

    const scrolls = element.matches("dialog, dialog *, ul") && overflowX === "auto";
    if (boxes.some(isOff) || (scrolls && element.scrollWidth > element.clientWidth)) {
      strays.push(`<${element.localName}> ${element.textContent.slice(0, 20)}`);
    }
  }

  return strays;
}

// Fails if anything runs off either side of a window of this size.
export async function expectToFit(tab, screen, width, height, fontSize) {
  await tab.resize(width, height, fontSize);
  const strays = await tab.run(`(${findStrays})()`);
  if (strays.length === 0) return;
  const where = `${screen}, at ${width} by ${height} with font size ${fontSize}`;
  throw Error(`${where}, has these off the side: ${strays.slice(0, 5).join(", ")}`);
}

#!/usr/bin/env node
// On every screen and at any width, each control shows whole, and takes a click anywhere on it.
import { expectNone, widths, withTab } from "./chromium.mjs";

function hiddenControls() {
  const faults = [];
  for (const control of document.querySelectorAll("button, input, select")) {
    if (!control.checkVisibility({ visibilityProperty: true }) || control.closest("[inert]")) continue;

    // Only the window scrolls, and only up and down.
    scrollBy(0, control.getBoundingClientRect().top - innerHeight / 2);
    const { left, right, top, bottom } = control.getBoundingClientRect();
    const [x, y] = [(left + right) / 2, (top + bottom) / 2];
    const points = [[x, y], [left + 1, y], [right - 1, y], [x, top + 1], [x, bottom - 1]];
    if (!points.every(point => control.contains(document.elementFromPoint(...point)))) {
      faults.push(`“${control.ariaLabel ?? control.textContent}” is cut off or covered`);
    }
  }

  return faults;
}

// These make the table's columns as wide as they're likely to get.
const tally = { used: 1000, overlooked: 1000, misses: 2, keystrokes_lost: 100000 };
const veteran = { tallies: [["select_up", tally]], set_aside: ["line_end"] };

await withTab(async tab => {
  async function check(screen) {
    for (const width of widths) {
      await tab.resize(width);
      expectNone(await tab.run(hiddenControls), `${screen}, ${width} pixels wide`);
    }
  }

  await tab.open(veteran);
  await check("A job");
  await tab.press("Backspace", 10);
  await check("A verdict");
  await tab.click("Your shortcuts");
  await check("The table");
  await tab.click("Mac");
  await check("The table for a Mac");
});

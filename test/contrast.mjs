#!/usr/bin/env node
// With forced colors on, light or dark, she can still see what the page marks with a color.
import { expectNone, withTab } from "./chromium.mjs";

// Pixels differ clearly at this contrast, and letters can be read at this one. Both are WCAG's.
const clear = 3, readable = 4.5;

// The brightness of each pixel in a box.
async function picture(tab, box) {
  const { data } = await tab.send("Page.captureScreenshot", { clip: { ...box, scale: 1 } });
  return tab.run(async data => {
    const image = await createImageBitmap(new Blob([Uint8Array.from(atob(data), it => it.charCodeAt())]));
    const canvas = new OffscreenCanvas(image.width, image.height).getContext("2d");
    canvas.drawImage(image, 0, 0);
    const bytes = canvas.getImageData(0, 0, image.width, image.height).data;
    const light = at => ((bytes[at] / 255 + 0.055) / 1.055) ** 2.4;
    return Array.from(
      { length: bytes.length / 4 },
      (_, at) => 0.2126 * light(at * 4) + 0.7152 * light(at * 4 + 1) + 0.0722 * light(at * 4 + 2),
    );
  }, data);
}

function boxesOf(selector) {
  return [...document.querySelectorAll(selector)].map(element => {
    const { x, y, width, height } = element.getBoundingClientRect();
    return { x, y, width, height };
  });
}

const contrast = (one, other) => (Math.max(one, other) + 0.05) / (Math.min(one, other) + 0.05);

// The brightness that most of a picture has.
const fillOf = pixels => pixels.toSorted((one, other) => one - other)[pixels.length >> 1];

async function pictures(tab, selector) {
  const found = [];
  for (const box of await tab.run(boxesOf, selector)) found.push(await picture(tab, box));
  if (found.length === 0) throw new Error(`Nothing matches ${selector}.`);
  return found;
}

// Each match is filled unlike the first `plain` one, and has letters that can be read on that fill.
async function standsOut(tab, selector, plain) {
  const [usual] = await pictures(tab, plain);
  return (await pictures(tab, selector)).every(pixels => {
    const fill = fillOf(pixels), ink = pixels.filter(it => contrast(it, fill) >= readable).length;
    return contrast(fill, fillOf(usual)) >= clear && ink > 0 && ink < pixels.length / 3;
  });
}

async function firstJob(tab) {
  const faults = [];
  await tab.open();
  await tab.press("Home");
  await tab.press("Shift+End");
  if (!await standsOut(tab, "#editor .selected:not(:empty)", ".subject")) faults.push("no selection");

  await tab.press("Escape");
  await tab.press("Backspace", 10);
  if (!await standsOut(tab, "figure .hinted", "figure button:first-child")) faults.push("no lit keys");

  await tab.click("Your shortcuts");
  const paper = fillOf((await pictures(tab, "figure"))[0]);
  const [needed, extra] = [...await pictures(tab, ".bars .needed"), ...await pictures(tab, ".bars .extra")];
  if (![needed, extra].every(part => part.some(it => contrast(it, paper) >= clear))) faults.push("no bar");
  if (contrast(fillOf(needed), fillOf(extra)) < clear) faults.push("a bar's parts look alike");
  return faults;
}

// These only tint something whose words say the same.
const tints = ["primary", "success", "warning", "danger", "muted"];

// Finds the marks on the screen. A mark is a class or a state that gives an element its background,
// and doesn't make it any wider or narrower.
function findMarks(tints) {
  // A color that was fading, or a caret that was blinking, would be caught halfway.
  const still = new CSSStyleSheet();
  still.replaceSync("*, ::after { transition: none !important; animation: none !important }");
  document.adoptedStyleSheets = [still];

  window.marks = [];
  for (const element of document.querySelectorAll(".page *")) {
    const { width, height } = element.getBoundingClientRect();
    const names = [...element.classList].filter(name => !tints.includes(name));
    const toggles = names.map(name => [name, () => element.classList.toggle(name)]);
    if (element.ariaPressed === "true") {
      toggles.push(["aria-pressed", () => { element.ariaPressed = element.ariaPressed !== "true"; }]);
    }

    for (const [name, toggle] of width * height > 0 ? toggles : []) {
      const marked = getComputedStyle(element).backgroundColor;
      if (marked === "rgba(0, 0, 0, 0)") continue;
      toggle();
      const isMark = getComputedStyle(element).backgroundColor !== marked
        && element.getBoundingClientRect().width === width;
      toggle();
      if (isMark) marks.push({ name, element, toggle });
    }
  }

  return marks.map(({ name, element }) => `${name} on “${element.textContent.slice(0, 20)}”`);
}

// Taking any mark away has to make a clear difference, to more pixels than one of its edges has.
async function lostMarks(tab, theme) {
  await setColors(tab, theme, "none");
  const names = await tab.run(findMarks, tints), faults = [];
  await setColors(tab, theme, "active");
  for (const [at, name] of names.entries()) {
    const box = await tab.run(at => marks[at].element.getBoundingClientRect().toJSON(), at);
    const marked = await picture(tab, box);
    await tab.run(at => marks[at].toggle(), at);
    const plain = await picture(tab, box);
    await tab.run(at => marks[at].toggle(), at);
    const changed = marked.filter((it, pixel) => contrast(it, plain[pixel]) >= clear).length;
    if (changed <= Math.min(box.width, box.height)) faults.push(`${name} can't be seen`);
  }

  return faults;
}

function setColors(tab, theme, forced) {
  return tab.send("Emulation.setEmulatedMedia", {
    features: [
      { name: "forced-colors", value: forced },
      { name: "prefers-color-scheme", value: theme },
      { name: "prefers-reduced-motion", value: "reduce" },
    ],
  });
}

await withTab(async tab => {
  await tab.resize(1280, 1400);
  for (const theme of ["light", "dark"]) {
    await setColors(tab, theme, "active");
    expectNone(await firstJob(tab), `Job 1, ${theme}`);

    // This job has a hint. She selects right and wrong text and a line break, and taps Ctrl.
    await tab.open({
      focus: "select_line_end",
      tallies: [["select_line_end", { overlooked: 1, misses: 1 }]],
      recent_scores: [{ used: 140, needed: 12 }, { used: 3, needed: 2 }, { used: 1, needed: 1 }],
    });
    await tab.press("Shift+ArrowDown");
    await tab.click("Ctrl");
    expectNone(await lostMarks(tab, theme), `A job, ${theme}`);

    // After one keystroke, both replays have a selection.
    await tab.press("Shift+ArrowUp");
    await tab.press("Delete", 19);
    await tab.run(() => {
      const slider = document.querySelector("input");
      slider.value = 1;
      slider.dispatchEvent(new Event("input", { bubbles: true }));
    });
    await tab.drawn();
    for (const lane of [".lane:not(.shortest)", ".shortest"]) {
      const isSeen = await standsOut(tab, `${lane} .selected.wrong`, ".lane header");
      expectNone(isSeen ? [] : ["no selection"], `The replay in ${lane}, ${theme}`);
    }

    expectNone(await lostMarks(tab, theme), `A verdict, ${theme}`);
    await tab.click("Your shortcuts");
    expectNone(await lostMarks(tab, theme), `The table, ${theme}`);
  }
});

#!/usr/bin/env node
// With forced colors on, light or dark, she can still see what the page marks with a color.
import { expectNone, withTab } from "./chromium.mjs";

// Pixels differ clearly at this contrast, and letters can be read at this one. Both are WCAG's.
const clear = 3, readable = 4.5;

// The brightness of each pixel in a box.
async function picture(tab, box) {
  const { data } = await tab.send("Page.captureScreenshot", { clip: { ...box, scale: 1 } });
  return tab.run(async data => {
    const image = await createImageBitmap(new Blob([Uint8Array.from(atob(data), it => it.charCodeAt())]));
    const canvas = new OffscreenCanvas(image.width, image.height).getContext("2d");
    canvas.drawImage(image, 0, 0);
    const bytes = canvas.getImageData(0, 0, image.width, image.height).data;
    const light = at => ((bytes[at] / 255 + 0.055) / 1.055) ** 2.4;
    return Array.from(
      { length: bytes.length / 4 },
      (_, at) => 0.2126 * light(at * 4) + 0.7152 * light(at * 4 + 1) + 0.0722 * light(at * 4 + 2),
    );
  }, data);
}

function boxesOf(selector) {
  return [...document.querySelectorAll(selector)].map(element => {
    const { x, y, width, height } = element.getBoundingClientRect();
    return { x, y, width, height };
  });
}

const contrast = (one, other) => (Math.max(one, other) + 0.05) / (Math.min(one, other) + 0.05);

// The brightness that most of a picture has.
const fillOf = pixels => pixels.toSorted((one, other) => one - other)[pixels.length >> 1];

async function pictures(tab, selector) {
  const found = [];
  for (const box of await tab.run(boxesOf, selector)) found.push(await picture(tab, box));
  if (found.length === 0) throw new Error(`Nothing matches ${selector}.`);
  return found;
}

// Each match is filled unlike the first `plain` one, and has letters that can be read on that fill.
async function standsOut(tab, selector, plain) {
  const [usual] = await pictures(tab, plain);
  return (await pictures(tab, selector)).every(pixels => {
    const fill = fillOf(pixels), ink = pixels.filter(it => contrast(it, fill) >= readable).length;
    return contrast(fill, fillOf(usual)) >= clear && ink > 0 && ink < pixels.length / 3;
  });
}

async function firstJob(tab) {
  const faults = [];
  await tab.open();
  await tab.press("Home");
  await tab.press("Shift+End");
  if (!await standsOut(tab, "#editor .selected:not(:empty)", ".subject")) faults.push("no selection");

  await tab.press("Escape");
  await tab.press("Backspace", 10);
  if (!await standsOut(tab, "figure .hinted", "figure button:first-child")) faults.push("no lit keys");

  await tab.click("Your shortcuts");
  const paper = fillOf((await pictures(tab, "figure"))[0]);
  const [needed, extra] = [...await pictures(tab, ".bars .needed"), ...await pictures(tab, ".bars .extra")];
  if (![needed, extra].every(part => part.some(it => contrast(it, paper) >= clear))) faults.push("no bar");
  if (contrast(fillOf(needed), fillOf(extra)) < clear) faults.push("a bar's parts look alike");
  return faults;
}

await withTab(async tab => {
  await tab.resize(1280, 1200);
  for (const theme of ["light", "dark"]) {
    await tab.send("Emulation.setEmulatedMedia", {
      features: [
        { name: "forced-colors", value: "active" },
        { name: "prefers-color-scheme", value: theme },
        { name: "prefers-reduced-motion", value: "reduce" },
      ],
    });
    for (const fault of await firstJob(tab)) expectNone([fault], `Job 1, ${theme}`);
  }
});

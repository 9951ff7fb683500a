#!/usr/bin/env node
// Whatever the scores and the width, each of the chart's numbers stands by itself, at its own bar.
import { expectNone, widths, withTab } from "./chromium.mjs";

function unclearNumbers(scores) {
  const gapBetween = (one, other) => Math.max(
    one.left - other.right, other.left - one.right, one.top - other.bottom, other.top - one.bottom,
  );

  const numbers = [...document.querySelectorAll(".bars small")].map(number => {
    const letters = new Range();
    letters.selectNodeContents(number);
    const parts = [...number.parentElement.querySelectorAll("span")];
    return {
      text: number.textContent,
      size: parseFloat(getComputedStyle(number).fontSize),
      box: letters.getBoundingClientRect(),
      bar: parts.map(part => part.getBoundingClientRect()),
    };
  });

  const faults = [], { clientWidth, scrollWidth } = document.documentElement;
  const wanted = scores.flatMap(score => [score.used, score.needed]);
  if (`${numbers.map(it => it.text)}` !== `${wanted}`) faults.push("the numbers are wrong");
  if (scrollWidth > clientWidth) faults.push("the page scrolls sideways");
  for (const [at, { text, size, box, bar }] of numbers.entries()) {
    const strangers = numbers.filter((_, other) => other >> 1 !== at >> 1);
    const near = strangers.find(other => gapBetween(box, other.box) < size / 2);
    if (near) faults.push(`${text} runs into ${near.text}`);
    if (size < 11) faults.push(`${text} is too small`);

    const isAtBar = bar.some(part => gapBetween(box, part) < size / 2)
      && bar.every(part => part.left - 0.5 <= box.left && box.right <= part.right + 0.5);
    const isAtOther = strangers.some(other => other.bar.some(part => gapBetween(box, part) < size / 2));
    if (!isAtBar || isAtOther) faults.push(`${text} doesn't plainly belong to its bar`);
  }

  return faults;
}

let seed = 1;
const below = limit => (seed = seed * 48271 % 2147483647) % limit;

await withTab(async tab => {
  for (const [count, most] of [[1, 9], [7, 999], [18, 99], [30, 9], [30, 99], [30, 999], [30, 99999]]) {
    const scores = Array.from({ length: count }, () => {
      const used = below(2) ? most : 1 + below(most);
      return { used, needed: below(3) ? 1 + below(Math.min(used, 40)) : used };
    });

    await tab.open({ recent_scores: scores });
    await tab.click("Your shortcuts");
    for (const width of widths.filter(_ => below(3) === 0).concat(320, 1920)) {
      await tab.resize(width);
      expectNone(await tab.run(unclearNumbers, scores), `${count} jobs of up to ${most}, ${width} pixels wide`);
    }
  }
});

#!/usr/bin/env node
// "One by one" has to be readable on a small phone, and with large text, and every screen has to fit.
import { expect, withTab } from "./chromium.mjs";

// Each has a width and a size of text, in pixels.
const phones = [[320, 16], [320, 24], [390, 20], [390, 24]];

// Every way in which the words, icons, plots and pickers of "One by one" can't be read.
function faults() {
  const strips = document.querySelector(".strips");
  const pieces = [...strips.querySelectorAll(".mark, select, .plot[role=img]")]
    .map(element => ({ name: element.ariaLabel ?? "an icon", box: element.getBoundingClientRect() }));
  const walker = document.createTreeWalker(strips, NodeFilter.SHOW_TEXT);
  while (walker.nextNode()) {
    const range = new Range();
    range.selectNode(walker.currentNode);
    const name = walker.currentNode.data.trim();
    if (name) for (const box of range.getClientRects()) pieces.push({ name, box });
  }

  const found = [];
  const { scrollWidth, clientWidth } = document.documentElement;
  if (scrollWidth > clientWidth) found.push(`the page is ${scrollWidth} wide`);

  for (const list of document.querySelectorAll("[role=tablist]")) {
    if (list.scrollWidth > list.clientWidth) found.push(`"${list.ariaLabel}" scrolls sideways`);
  }

  const panel = strips.closest(".panel").getBoundingClientRect();
  for (const [at, { name, box }] of pieces.entries()) {
    if (box.left < panel.left || box.right > panel.right) found.push(`"${name}" sticks out`);
    for (const other of pieces.slice(at + 1)) {
      const across = Math.min(box.right, other.box.right) - Math.max(box.left, other.box.left);
      const down = Math.min(box.bottom, other.box.bottom) - Math.max(box.top, other.box.top);
      if (across > 0.5 && down > 0.5) found.push(`"${name}" overlaps "${other.name}"`);
    }
  }

  // Left to itself, a picker is as wide as its longest verdict needs.
  for (const picker of strips.querySelectorAll("select")) {
    const given = picker.offsetWidth;
    picker.style.width = "max-content";
    picker.style.maxWidth = "none";
    if (picker.offsetWidth > given) found.push(`"${picker.ariaLabel}" is cut off`);
    picker.removeAttribute("style");
  }

  return found;
}

// The boxes on any screen that are too narrow for what's in them.
function overfull() {
  return [...document.querySelectorAll("html, .panel, .cards li, .corner")]
    .filter(box => box.scrollWidth > box.clientWidth)
    .map(box => box.innerText.split("\n")[0]);
}

async function check(tab, what, width, text, study = faults) {
  await tab.send("Page.setFontSizes", { fontSizes: { standard: text } });
  await tab.resize(width, 800);
  expect("the text's size", await tab.run(() => getComputedStyle(document.documentElement).fontSize), `${text}px`);
  expect(`${what}, ${width} wide, text at ${text}`, await tab.run(study), []);
}

// A layout is tightest where it begins, so this tries the width of every whole rem up to a tablet's,
// and of the two wider layouts.
async function checkEverySize(tab, what) {
  const rems = [...Array(44).keys(), 66];
  for (const text of [16, 20, 24]) {
    for (const width of [320, ...rems.map(rem => rem * text).filter(each => each > 320)]) {
      await check(tab, what, width, text);
    }
  }
}

await withTab(async tab => {
  await tab.startReef(2718);
  await tab.press("Fill", "One treatment at a time", "Run season 1", "Notebook");
  for (const [width, text] of phones) await check(tab, "one at a time", width, text);
  await checkEverySize(tab, "one at a time");

  // This has the longest words, and then an axis with negative numbers. Moonlight is in every
  // tank, Chill is in none, and Plankton fills the top shelf.
  await tab.startReef(74);
  await tab.press("Fill", "One treatment at a time", "Chill", "Tank B2", "Plankton", "Tank A1", "Tank A2", "Tank A3");
  const others = "A1 A2 A3 A4 B1 B2 B4 C1 C2 C3 C4".split(" ");
  await tab.press("Moonlight", ...others.map(tank => `Tank ${tank}`), "Run season 1", "Run it anyway", "Notebook");
  for (const name of ["Plankton", "Moonlight"]) await tab.use(`Verdict on ${name}`, "partner");
  await tab.use("Sunny shelf", "bottom");
  await tab.press("Subtract my theory");
  await checkEverySize(tab, "a careless plan");

  for (const presses of [
    ["In pairs"], ["Logbook"], ["Tanks", "Season 1"], ["Season 2"], ["Reef"],
    ["Treat the reef", "Yes, treat it", "Lab 1: misled"],
  ]) {
    await tab.press(...presses);
    for (const [width, text] of phones) await check(tab, presses[0], width, text, overfull);
  }
});

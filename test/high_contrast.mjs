#!/usr/bin/env node
// With forced colors, whatever is picked has to stand out, and be readable. This goes by the pixels
// on the screen, since a style can be set and still not show.
import { expect, withTab } from "./chromium.mjs";

// Takes a picture, and gives the page `lightIn` and `contrast` to study it with.
async function photograph(tab) {
  const { data } = await tab.send("Page.captureScreenshot", {});
  await tab.run(async png => {
    const picture = await createImageBitmap(new Blob([Uint8Array.from(atob(png), c => c.charCodeAt(0))]));
    const canvas = new OffscreenCanvas(picture.width, picture.height).getContext("2d");
    canvas.drawImage(picture, 0, 0);
    const linear = byte => byte <= 10 ? byte / 3294.6 : ((byte / 255 + 0.055) / 1.055) ** 2.4;

    // The luminance of each pixel in a box.
    window.lightIn = (x, y, width, height) => {
      const bytes = canvas.getImageData(x, y, width, height).data;
      return Array.from({ length: bytes.length / 4 }, (_, at) =>
        0.2126 * linear(bytes[4 * at]) + 0.7152 * linear(bytes[4 * at + 1]) + 0.0722 * linear(bytes[4 * at + 2]));
    };
    window.contrast = (a, b) => (Math.max(a, b) + 0.05) / (Math.min(a, b) + 0.05);
  }, data);
}

// The places, among these elements, of those whose lower edge is drawn more heavily than the
// lightest one's. An edge may reach `outside` pixels past its element.
function standingOut(selector, outside) {
  const [paper] = lightIn(0, 0, 1, 1);
  const weights = [...document.querySelectorAll(selector)].map(element => {
    const box = element.getBoundingClientRect();
    return lightIn(box.x + box.width * 0.25, Math.round(box.bottom) - 3, 1, 3 + outside)
      .filter(light => contrast(light, paper) >= 3).length;
  });

  return [...weights.keys()].filter(at => weights[at] > Math.min(...weights));
}

// The text in these elements that has too little contrast with the commonest color behind it.
function faintText(selector) {
  const faint = [];
  for (const element of document.querySelectorAll(selector)) {
    const walker = document.createTreeWalker(element, NodeFilter.SHOW_TEXT);
    while (walker.nextNode()) {
      const range = new Range();
      range.selectNode(walker.currentNode);
      const box = range.getBoundingClientRect();
      if (box.width < 2) continue;
      const lights = lightIn(box.x, box.y, box.width, box.height);
      const [paper] = [...Map.groupBy(lights, light => light).values()].sort((a, b) => b.length - a.length)[0];
      if (!lights.some(light => contrast(light, paper) >= 4.5)) faint.push(walker.currentNode.data);
    }
  }

  return faint;
}

const names = ["Shade", "Current", "Snails", "Plankton", "Minerals", "Chill", "Moonlight"];

// Just the picked one stands out in each row or grid of choices, and all of their text is readable.
async function checkChoices(tab, where) {
  await photograph(tab);
  const groups = await tab.run(() => {
    const choices = [...document.querySelectorAll("button:enabled:is([aria-pressed], [aria-selected]):not(.tank *)")];
    const byGroup = Map.groupBy(choices, choice => choice.closest("[role=grid]") ?? choice.parentElement);
    return [...byGroup].map(([parent, members], at) => {
      for (const member of members) member.dataset.group = at;
      const picked = [...members.keys()].filter(place => (members[place].ariaPressed ?? members[place].ariaSelected) === "true");
      return { name: parent.ariaLabel ?? parent.className, selector: `[data-group="${at}"]:enabled`, size: members.length, picked };
    });
  });

  for (const { name, selector, size, picked } of groups) {
    if (size > 1) expect(`${where}, ${name}: standing out`, await tab.run(standingOut, selector, 0), picked);
    expect(`${where}, ${name}: faint text`, await tab.run(faintText, selector), []);
  }
}

await withTab(async tab => {
  await tab.resize(1280, 2400);
  for (const theme of ["light", "dark"]) {
    await tab.setMedia({ "forced-colors": "active", "prefers-color-scheme": theme });
    await tab.startReef(74);
    await tab.press("Fill", "One treatment at a time");

    // Each treatment has the tank at its own place, and Moonlight has the last one too.
    await tab.press("Moonlight", "Tank C4");
    for (const stage of ["planner", "results"]) {
      if (stage === "results") await tab.press("Run season 1");
      for (const [tank, name] of names.entries()) {
        const where = `${theme}, ${stage}, ${name}`;
        await tab.press(name);
        await checkChoices(tab, where);
        expect(`${where}: outlined tanks`, await tab.run(standingOut, ".tank", 3), name === "Moonlight" ? [tank, 11] : [tank]);
      }
    }

    await tab.press("Plan season 2", "Fill", "Reverse last season", "Run season 2", "Notebook", "In pairs");
    await checkChoices(tab, `${theme}, a tested pair`);
    await tab.startReef(2718);
    await tab.press("Fill", "One treatment at a time", "Run season 1", "Notebook", "In pairs", "Snails + Chill: untested");
    await checkChoices(tab, `${theme}, an untested pair`);
    await tab.press("Reef", "Treat the reef", "Yes, treat it", "Lab 2: misled");
    await checkChoices(tab, `${theme}, the labs`);
  }
});

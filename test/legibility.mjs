#!/usr/bin/env node
// Looks at the controls on a phone, with forced colors and with large text.
import assert from "node:assert/strict";
import { withChromium } from "./chromium.mjs";

// This runs in the page, and lists what's wrong with the layout.
function checkLayout(highest) {
  const layer = [...document.querySelectorAll("main, dialog")].at(-1);
  const parts = [...layer.querySelectorAll("button, .hint, .framing p, .heading, .thread")]
    .filter(part => part.checkVisibility());
  const nameOf = part => part.matches("button") ? labelOf(part) : part.className || part.tagName;
  const hasTouch = matchMedia("(pointer: coarse)").matches;
  const faults = [];
  for (const [i, part] of parts.entries()) {
    const box = part.getBoundingClientRect();
    const note = (isWrong, fault) => isWrong && faults.push(`${nameOf(part)} ${fault}`);
    note(box.left < 0 || box.top < 0 || box.right > innerWidth || box.bottom > innerHeight, "leaves the window");
    note(part.scrollWidth > part.clientWidth + 1, "is cut short");
    note(hasTouch && part.matches("button") && Math.min(box.width, box.height) < 32, "is hard to tap");
    note(part.closest(".toolbar") && box.top < highest, `reaches above ${highest}`);
    for (const other of parts.slice(0, i).filter(other => !other.contains(part))) {
      const { left, top, right, bottom } = other.getBoundingClientRect();
      note(box.left < right && left < box.right && box.top < bottom && top < box.bottom, `covers ${nameOf(other)}`);
    }
  }

  return faults;
}

// This does too, and lists what's wrong with the colors in a picture of the window.
async function checkColors(png) {
  const picture = await createImageBitmap(new Blob([Uint8Array.from(atob(png), c => c.charCodeAt(0))]));
  const pen = new OffscreenCanvas(picture.width, picture.height).getContext("2d", { willReadFrequently: true });
  pen.drawImage(picture, 0, 0);
  const colorAt = (x, y) => [...pen.getImageData(x, y, 1, 1).data.slice(0, 3)];

  // These two are WCAG's.
  const luminance = color => color.reduce((sum, part, k) => sum + [0.2126, 0.7152, 0.0722][k]
    * (part <= 10 ? part / 3294.6 : ((part / 255 + 0.055) / 1.055) ** 2.4), 0);
  const contrast = (a, b) => Math.exp(Math.abs(Math.log((luminance(a) + 0.05) / (luminance(b) + 0.05))));

  function groundOf(button) {
    const { left, top, width } = button.getBoundingClientRect();
    return colorAt(left + width / 2, top + 3);
  }

  // The boxes of a button's words and icons.
  const inkOf = button => [...button.childNodes].filter(node => node.matches?.("svg") || node.textContent.trim())
    .map(node => {
      const range = new Range();
      range.selectNode(node);
      return range.getBoundingClientRect();
    });

  const layer = [...document.querySelectorAll("main, dialog")].at(-1);
  const faults = [];
  for (const button of layer.querySelectorAll("button")) {
    for (const { left, top, right, bottom } of inkOf(button)) {
      // An icon may reach its corners.
      const ground = colorAt(left + 1, top);
      let best = 1;
      for (let x = left + 1; x < right - 1; x++) {
        for (let y = top + 1; y < bottom - 1; y++) best = Math.max(best, contrast(colorAt(x, y), ground));
      }
      if (best < 4.5) faults.push(`${labelOf(button)} can't be read`);
    }
  }

  for (const on of layer.querySelectorAll("[aria-pressed=true]")) {
    const off = on.parentElement.querySelector("[aria-pressed=false]");
    if (contrast(groundOf(on), groundOf(off)) < 3) faults.push(`${labelOf(on)} doesn't look on`);
  }

  const colors = {
    dense: "cc9e5c", veil: "804d6b", open: "05404d", linen: "f6efdd",
    madder: "fa404d", saffron: "ffb324", woad: "40a8ff", fern: "4dd980",
  };
  for (const swatch of layer.querySelectorAll(".swatch")) {
    const { left, top, width, height } = swatch.getBoundingClientRect();
    const shown = colorAt(left + width / 2, top + height / 2).map(part => part.toString(16).padStart(2, "0")).join("");
    if (shown !== colors[swatch.classList[1]]) faults.push(`${swatch.className} has lost its color`);
  }

  return faults;
}

const faults = new Set();

async function lookAtLayout(tab, font) {
  await tab.setFont(font);
  for (const fault of await tab.run(checkLayout, font === 16 ? 510 : 0)) faults.add(`at ${font} pixels, ${fault}`);
}

async function lookAtColors(tab, theme) {
  await tab.run(() => document.getAnimations().forEach(animation => animation.finish()));
  const { data } = await tab.send("Page.captureScreenshot");
  for (const fault of await tab.run(checkColors, data)) faults.add(`in a ${theme} theme, ${fault}`);
}

// Calls `look` with each tool, and each mix of the things that come and go.
async function tour(tab, look) {
  async function lookAtEachTool() {
    for (const key of "12345") {
      await tab.keys(key);
      await look();
    }
  }

  // The frame has one corner, then is too small, and then could be kept. Then the bobbins are far away.
  async function lookAtFrames() {
    for (const keys of [["Enter"], ["Enter"], ["Enter", "ArrowUp", "ArrowUp", "ArrowLeft", "Enter"], Array(12).fill("ArrowDown")]) {
      await tab.keys(...keys);
      await look();
    }
  }

  await lookAtEachTool();
  await lookAtFrames();
  await lookAtEachTool();
  await tab.press("Back to the bobbins");

  // The card is tallest once it tells of the roller.
  await tab.keys("4", "ArrowUp", "Enter", "ArrowDown", "h");
  await look();
  await tab.waitFor(".thread p");
  await tab.keys("p", "ArrowDown", "Enter", "ArrowUp");
  await lookAtEachTool();
  await lookAtFrames();
  assert.notEqual(await tab.text("main:has(.thread):has(.framing):has(.back):has(.undo)"), "");

  await tab.press("Keep this piece");
  await tab.waitFor(".opener");
  await look();
  await tab.press("Open it");
  await tab.waitFor(".viewer");
  await tab.keys("Enter");
  await tab.waitFor(".viewer .thread");
  await look();
}

await withChromium(async open => {
  const phone = { width: 375, height: 700 };
  for (const theme of ["light", "dark"]) {
    const tab = await open({ ...phone, media: { "forced-colors": "active", "prefers-color-scheme": theme } });
    await tour(tab, async () => {
      for (const font of [24, 16]) await lookAtLayout(tab, font);
      await lookAtColors(tab, theme);
    });
  }

  for (const hasTouch of [true, false]) {
    const tab = await open({ ...phone, hasTouch });
    await tour(tab, async () => {
      for (let font = 24; font >= 16; font--) await lookAtLayout(tab, font);
    });
  }
});

assert.deepEqual([...faults], []);

#!/usr/bin/env node
// The right button only moves the lace, whatever the tool. A page test can't drag with it.
import assert from "node:assert/strict";
import { withChromium } from "./chromium.mjs";

await withChromium(async open => {
  const tab = await open({ width: 1280, height: 800, hasTouch: false });
  await tab.press("Snip");
  await tab.mouse("right", [510, 445]);
  await tab.mouse("right", [640, 250]);
  assert.match(await tab.text(".tally"), /^1,000 at work/);
  assert.equal(await tab.text(".thread"), "");

  await tab.mouse("right", [510, 445], [510, 545]);
  assert.match(await tab.text(".tally"), /^1,000 at work/);
  await tab.mouse("left", [640, 350]);
  assert.equal(await tab.text(".thread h2"), "Linen, bobbin 563");
});

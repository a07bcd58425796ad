#!/usr/bin/env node
// Taps the built page on a phone so slow that a frame always comes between a finger's lift and the
// click that the browser makes of it.
import assert from "node:assert/strict";
import { withChromium } from "./chromium.mjs";

await withChromium(async open => {
  async function openSlowly(width, height) {
    const tab = await open({ width, height });
    await tab.run(() => addEventListener("touchend", () => runFrame()));
    return tab;
  }

  // A tap on the lace lights its thread, and it takes another to snip that.
  let tab = await openSlowly(375, 700);
  await tab.tap([100, 124]);
  assert.match(await tab.text(".thread"), /bobbin 460 .* Left 785 .* Cut off 0 /);
  assert.equal(await tab.text(".undo"), "");
  await tab.tap([100, 124]);
  assert.match(await tab.text(".thread"), /bobbin 460 .* Left 0 .* Cut off 785 /);

  // A tap that sets a corner doesn't cancel its frame.
  tab = await openSlowly(375, 700);
  await tab.drag([180, 200], [180, 600]);
  await tab.press("Keep");
  await tab.tap([309, 537]);
  assert.equal(await tab.text(".framing small"), "Tap the other corner.");

  // A tap that snips doesn't undo itself.
  tab = await openSlowly(1280, 800);
  await tab.drag([640, 200], [640, 444]);
  await tab.press("Snip");
  await tab.tap([640, 689]);
  assert.match(await tab.text(".tally"), /^999 at work/);
  assert.equal(await tab.text(".undo"), "Undo snip");
});

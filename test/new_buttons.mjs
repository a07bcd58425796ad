#!/usr/bin/env node
// Brings up each of the page's buttons under a finger. A tap presses one just if it was there when
// the finger came down.
import assert from "node:assert/strict";
import { setTimeout as sleep } from "node:timers/promises";
import { withChromium } from "./chromium.mjs";

// This runs in the page. A tap that reaches a button is noted, and goes no farther.
function catchPresses() {
  window.pressed = [];
  document.body.addEventListener("click", event => {
    const button = event.target.closest("button");
    if (!button || !event.isTrusted) return;
    pressed.push(labelOf(button));
    event.stopPropagation();
  }, true);
}

// So does this.
function buttonsInReach() {
  return [...document.querySelectorAll("button:enabled")].flatMap(button => {
    const { x, y, width, height } = button.getBoundingClientRect();
    const middle = [x + width / 2, y + height / 2];
    return button.contains(document.elementFromPoint(...middle)) ? [[labelOf(button), middle]] : [];
  });
}

const mistakes = [];

async function tryButtons(tab, show, hide) {
  const before = new Map(await tab.run(buttonsInReach));
  await show();
  const arrivals = (await tab.run(buttonsInReach)).filter(([label]) => !before.has(label));
  assert(arrivals.length > 0, `no button came of ${show}`);
  await hide();

  for (const [label, middle] of arrivals) {
    async function expectPress(isRight, when, touch) {
      await touch();
      const isPressed = (await tab.run(() => pressed.splice(0))).includes(label);
      if (isPressed !== isRight) mistakes.push(`"${label}" ${isPressed ? "was" : "wasn't"} pressed ${when}`);
      await hide();
    }

    await expectPress(false, "by a finger that was already down", async () => {
      await tab.finger("touchStart", middle);
      await show();
      await tab.finger("touchEnd");
    });
    await expectPress(false, "by an earlier tap that the page heard of late", async () => {
      const earlier = Date.now() / 1000 - 0.02;
      await show();
      await tab.tap(middle, earlier);
    });
    await expectPress(true, "by a tap that came after it", async () => {
      await show();

      // Stet's dialogs ignore a tap for their first half second.
      if (await tab.text("dialog")) await sleep(600);
      await tab.tap(middle);
    });
  }
}

await withChromium(async open => {
  for (const [width, height] of [[375, 700], [1280, 800]]) {
    const tab = await open({ width, height });
    await tab.run(catchPresses);
    const escape = () => tab.keys("Escape");
    await tryButtons(tab, () => tab.keys("Enter"), escape);
    await tryButtons(tab, () => tab.keys("4"), () => tab.keys("1", "Escape"));
    await tryButtons(
      tab,
      async () => { await tab.keys("4", "ArrowDown", "Enter", "ArrowUp"); await tab.keys("1"); },
      () => tab.press("Undo snip"),
    );
    await tryButtons(tab, () => tab.keys(...Array(8).fill("ArrowDown")), () => tab.press("Back to the bobbins"));

    await tab.keys("5");
    const putUpFrame = () => tab.keys("Enter", "ArrowUp", "ArrowLeft", "Enter", "ArrowDown", "ArrowRight");
    await tryButtons(tab, putUpFrame, escape);
    await putUpFrame();
    await tab.press("Keep this piece");
    await tab.waitFor(".opener");
    await tab.press("Back to the curtain");
    await tab.keys("1");
    await tryButtons(tab, () => tab.press("Album"), () => tab.press("Back to the curtain"));

    await tab.press("Album");
    await tab.press("Open it");
    await tab.waitFor(".viewer");
    await tab.frame();
    await tryButtons(tab, () => tab.keys("Enter"), async () => {
      if (await tab.text(".viewer .thread")) await tab.press("Let go");
    });
  }
});

assert.deepEqual(mistakes, []);

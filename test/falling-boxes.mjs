#!/usr/bin/env node
// The brackets fall with their box, and a box that has landed doesn't fall again when it goes behind
// another. A page test can't step through the style sheet's animations.
import assert from "node:assert/strict";
import { atWork } from "./chromium.mjs";

// Frames tell the page the time that's in `gameTime`, so that keys can be held for exact ticks.
const takeOverTime = `{
  const nextFrame = requestAnimationFrame;
  window.gameTime = 0;
  window.requestAnimationFrame = (draw) => nextFrame(() => draw(gameTime));
}`;

async function hold(tab, code, ticks) {
  if (code) await tab.keyDown(code);
  for (let left = ticks; left > 0; left -= 24) {
    await tab.ask(`gameTime += ${Math.min(left, 24) * 1000 / 120}`);
    await tab.frames(2);
  }

  if (code) await tab.send("Input.dispatchKeyEvent", { type: "keyUp", code, key: code });
}

const falls = `document.getAnimations().filter((it) => it.effect.target.closest(".fallen, .reach"))`;

const placeOf = (selector) => `(() => {
  const { a, b, e, f } = document.querySelector("${selector}").getScreenCTM();
  return [a, b, e, f].map((number) => number.toFixed(1));
})()`;

await atWork(async (tab) => {
  await tab.ask(takeOverTime);
  await tab.send("Animation.setPlaybackRate", { playbackRate: 0 });

  // She takes two boxes and crashes at the left bumper, where the first falls within her reach.
  for (const [code, ticks] of [
    ["ArrowRight", 31], ["ArrowUp", 96], [null, 400], ["Space", 1], [null, 1], ["Space", 1],
    ["ArrowDown", 48], ["ArrowLeft", 220],
  ]) await hold(tab, code, ticks);

  const places = new Set();
  for (const ms of [0, 200, 450]) {
    await tab.ask(`${falls}.forEach((fall) => fall.currentTime = ${ms})`);
    const box = await tab.ask(placeOf(".fallen > :last-child .box"));
    assert.deepEqual(await tab.ask(placeOf(".reach path")), box, `${ms} ms into the fall`);
    places.add(box.join());
  }

  assert.equal(places.size, 3, "the box didn't fall");

  // The second lands on the same spot. Once she has rolled out of reach, it's the one in front.
  const sizes = `[...document.querySelectorAll(".fallen text")].map((it) => it.textContent)`;
  await hold(tab, "ArrowDown", 70);
  await tab.ask(`${falls}.forEach((fall) => fall.finish())`);
  assert.deepEqual(await tab.ask(sizes), ["6½", "6"]);
  await hold(tab, "ArrowRight", 60);
  assert.deepEqual(await tab.ask(sizes), ["6", "6½"]);
  assert.equal(await tab.ask(`${falls}.length`), 0, "a box fell again");
}, { shift: 9 });

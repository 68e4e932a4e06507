#!/usr/bin/env node
// Warnings get their color from style.css. A page test sees a class, but not its color.
import assert from "node:assert/strict";
import { atWork } from "./chromium.mjs";

const warningColor = "rgb(255, 179, 160)";
const styleOf = (selector) => `getComputedStyle(document.querySelector("${selector}"))`;

await atWork(async (tab) => {
  assert.notEqual(await tab.ask(`${styleOf(".advice")}.color`), warningColor);

  // The words last only a moment, so their color is read as they're looked for.
  const seen = tab.until(
    `document.querySelector(".shout") && ${styleOf(".shout")}.fill === "${warningColor}"`);
  await Promise.all([seen, tab.press("Space")]);

  await tab.keyDown("ArrowUp");
  await tab.keyDown("ArrowLeft");
  await tab.until(`document.body.innerText.includes("Too high to kick!")`);
  assert.equal(await tab.ask(`${styleOf(".advice")}.color`), warningColor);
});

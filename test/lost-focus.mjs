#!/usr/bin/env node
// A break starts when the window loses the focus, even though its tab still shows.
import assert from "node:assert/strict";
import { atWork } from "./chromium.mjs";

const heldButtons = `document.querySelectorAll(".held").length`;

await atWork(async (tab) => {
  await tab.keyDown("ArrowUp");
  assert.equal(await tab.ask(heldButtons), 1);
  assert.equal(await tab.shows("On a break"), false);

  // With no desktop there's no other program to take the focus, so a frame's window takes it.
  await tab.ask(`document.body.appendChild(document.createElement("iframe")).contentWindow.focus()`);
  await tab.frames(2);
  assert.equal(await tab.ask("document.visibilityState"), "visible");
  assert.equal(await tab.shows("On a break"), true, "losing the focus started no break");

  // Otherwise the dialog would hand the focus back to the frame as it closed.
  await tab.ask(`document.querySelector("iframe").remove()`);
  await tab.click("Back to work");
  assert.equal(await tab.shows("On a break"), false);
  assert.equal(await tab.ask(heldButtons), 0, "Up is still held");
});

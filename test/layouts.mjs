#!/usr/bin/env node
// The keys that pause and mute, on other keyboards. A page test can't say where a key is.
import assert from "node:assert/strict";
import { atWork } from "./chromium.mjs";

await atWork(async (tab) => {
  await tab.press("ArrowUp");
  await tab.press("KeyP", "з");
  assert.equal(await tab.shows("On a break"), true, "з started no break");
});

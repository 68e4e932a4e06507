#!/usr/bin/env node
// If the browser itself won't copy a run's link, the link is shown to be copied by hand.
import assert from "node:assert/strict";
import { atWork } from "./chromium.mjs";

// Frames tell the page that twenty times as long has passed, so that a shift takes seconds.
const hurry = `{
  const nextFrame = requestAnimationFrame;
  window.requestAnimationFrame = (draw) => nextFrame((time) => draw(20 * time));
}`;

for (const isRefused of [true, false]) {
  await atWork(async (tab) => {
    const setting = isRefused ? "denied" : "granted";
    await tab.send("Browser.setPermission", { permission: { name: "clipboard-write" }, setting });
    await tab.ask(hurry);
    await tab.press("ArrowDown");
    await tab.until(`document.querySelector(".receipt") !== null`, { seconds: 240 });
    await tab.click("Challenge a friend");
    await tab.until(`/Link copied|Send this link/.test(document.body.innerText)`);
    assert.equal(await tab.shows("Link copied"), !isRefused, `with the clipboard ${setting}`);
    assert.equal(await tab.shows("Send this link"), isRefused);
    if (isRefused) {
      const link = await tab.ask(`document.querySelector(".closing input").value`);
      assert.match(link, /^http:.+\/\?shift=2#ghost=3\.i\d+a\d+$/);
    }
  });
}

#!/usr/bin/env node
// The keys that pause and mute, on other keyboards. A page test can't say where a key is.
import assert from "node:assert/strict";
import { atWork } from "./chromium.mjs";

// Each row has a key's place, what the layout types there, and what that should do.
const keys = [
  ["Russian", "KeyP", "з", "pause"], ["Russian", "KeyM", "ь", "mute"],
  ["Russian, with Caps Lock", "KeyP", "З", "pause"], ["Russian, with Caps Lock", "KeyM", "Ь", "mute"],
  ["Greek", "KeyP", "π", "pause"], ["Greek", "KeyM", "μ", "mute"],
  ["Hebrew", "KeyP", "פ", "pause"], ["Arabic", "KeyM", "ة", "mute"],
  ["Hindi", "KeyP", "ज", "pause"], ["Thai", "KeyM", "ท", "mute"],
  ["Korean", "KeyP", "ㅔ", "pause"], ["Burmese, a vowel sign", "KeyM", "\u102c", "mute"],

  // These only look or sound like P and M.
  ["Russian", "KeyH", "р", "nothing"], ["Russian", "KeyG", "п", "nothing"],
  ["Russian", "KeyV", "м", "nothing"],

  // Latin layouts go by the letter, whatever is in those two places.
  ["US", "KeyP", "p", "pause"], ["US", "KeyM", "m", "mute"],
  ["Dvorak", "KeyP", "l", "nothing"], ["Dvorak", "KeyR", "p", "pause"],
  ["French", "KeyM", ",", "nothing"], ["French", "Semicolon", "m", "mute"],
  ["Latvian", "KeyM", "ļ", "nothing"], ["German, with AltGr", "KeyM", "\u00b5", "nothing"],
  ["A dead key", "KeyP", "Dead", "nothing"],
];

await atWork(async (tab) => {
  const state = async () => ({
    isOnBreak: await tab.shows("On a break"),
    isMuted: await tab.ask(`document.querySelector("[aria-label=Mute]").ariaPressed === "true"`),
  });

  await tab.press("ArrowUp");
  for (const [layout, code, key, effect] of keys) {
    // Each is pressed twice at work, and then twice on a break.
    for (const startsOnBreak of [false, true]) {
      for (const isFirstPress of [true, false]) {
        await tab.press(code, key);
        assert.deepEqual(await state(), {
          isOnBreak: startsOnBreak !== (isFirstPress && effect === "pause"),
          isMuted: isFirstPress && effect === "mute",
        }, `${layout}: ${code} types ${key}, and should do this: ${effect}`);
      }

      await tab.press("Escape");
    }
  }
});

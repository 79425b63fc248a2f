#!/usr/bin/env node
// Restarts Chromium's GPU process, which wipes every canvas, and expects the same picture back.
import assert from "node:assert/strict";
import { setTimeout as sleep } from "node:timers/promises";
import { eventually, visit } from "./chromium.mjs";

const flags = [
  "--enable-gpu",
  "--use-angle=swiftshader",
  "--enable-unsafe-swiftshader",
  "--ignore-gpu-blocklist",
  "--enable-gpu-rasterization",

  // Then nothing in the picture sways, and she grazes at once.
  "--force-prefers-reduced-motion",
];

// This reads small copies, since reading a canvas often enough would take it off the GPU.
function thumbnails() {
  return [...document.querySelectorAll("canvas")].map(canvas => {
    const pen = new OffscreenCanvas(56, 46).getContext("2d");
    pen.drawImage(canvas, 0, 0, 56, 46);
    return pen.getImageData(0, 0, 56, 46).data.join();
  });
}

function press(label) {
  const labelOf = button => button.ariaLabel ?? button.textContent.trim();
  [...document.querySelectorAll("button")].find(button => labelOf(button) === label).click();
  return new Promise(resolve => requestAnimationFrame(() => requestAnimationFrame(resolve)));
}

for (const buttons of [[], ["Let her graze"], ["My Garden", "Lay out"]]) {
  await visit(flags, async ({ tellBrowser, run, open }) => {
    await open();
    for (const label of buttons) await run(press, label);

    let picture = [];
    const isAsBefore = async () => String(await run(thumbnails)) === String(picture);
    await eventually(30, "every canvas is painted, and still", async () => {
      picture = await run(thumbnails);
      return picture.every(pixels => /[1-9]/.test(pixels)) && (await isAsBefore());
    });

    const words = await run(() => document.body.innerText);
    await run(() => document.addEventListener("contextlost", () => (window.wasReset = true), true));
    tellBrowser("Browser.crashGpuProcess");
    await eventually(30, "the graphics were reset", () => run(() => window.wasReset));

    // It's read just once, since a read holds the page up until the GPU has caught up.
    await sleep(5000);
    assert.ok(await isAsBefore(), `the picture isn't back, after pressing [${buttons}]`);
    assert.equal(await run(() => document.body.innerText), words);
  });
}

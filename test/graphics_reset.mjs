#!/usr/bin/env node
// Restarts Chromium's GPU process, which wipes every canvas.
import { eventually, visit } from "./chromium.mjs";

const withGpu = [
  "--enable-gpu",
  "--use-angle=swiftshader",
  "--enable-unsafe-swiftshader",
  "--ignore-gpu-blocklist",
  "--enable-gpu-rasterization",
];

await visit(withGpu, async ({ tellBrowser, run, open }) => {
  await open();

  // This reads a copy, since reading a canvas often enough would take it off the GPU.
  const isPainted = () => run(() => {
    const pen = new OffscreenCanvas(1, 1).getContext("2d");
    pen.drawImage(document.querySelector("#ground"), 0, 0, 1, 1);
    return pen.getImageData(0, 0, 1, 1).data[3] === 255;
  });

  await eventually(30, "the lawn is painted", isPainted);
  await run(() => document.addEventListener("contextlost", () => (window.wasReset = true), true));
  tellBrowser("Browser.crashGpuProcess");
  await eventually(30, "the graphics were reset", () => run(() => window.wasReset));
  await eventually(5, "the lawn is back", isPainted);
});

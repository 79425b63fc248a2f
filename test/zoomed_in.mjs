#!/usr/bin/env node
// Zooms a phone in on the picture. A page test can't, since its zoom ends when the fingers lift.
import assert from "node:assert/strict";
import { setTimeout as sleep } from "node:timers/promises";
import { visit } from "./chromium.mjs";

for (const [width, height] of [[390, 800], [667, 375]]) {
  await visit([], async ({ send, run, open }) => {
    const screen = { width, height, deviceScaleFactor: 1, mobile: true };
    await send("Emulation.setDeviceMetricsOverride", screen);
    await send("Emulation.setTouchEmulationEnabled", { enabled: true, maxTouchPoints: 5 });
    await open();

    // This swipes up from the middle of the screen, and says whether that scrolled or edited.
    async function swipe() {
      const look = () => run(() => [visualViewport.pageTop, localStorage.getItem("drafts")]);
      const [x, y] = await run(() => [visualViewport.width / 2, visualViewport.height / 2]);
      const [top, saved] = await look();
      for (let step = 0; step <= 8; step++) {
        const touchPoints = [{ x, y: y - 5 * step }];
        await send("Input.dispatchTouchEvent", { type: step ? "touchMove" : "touchStart", touchPoints });
      }

      await sleep(300);
      await send("Input.dispatchTouchEvent", { type: "touchEnd", touchPoints: [] });
      await sleep(300);
      const [topNow, savedNow] = await look();
      return { scrolled: topNow !== top, edited: savedNow !== saved };
    }

    async function zoomTo(pageScaleFactor) {
      await send("Emulation.setPageScaleFactor", { pageScaleFactor });
      await run(() => document.querySelector("#board").scrollIntoView({ block: "center", inline: "center" }));
      await run(() => new Promise(done => requestAnimationFrame(() => requestAnimationFrame(done))));
      await sleep(300);
    }

    for (const scale of [3, 5]) {
      await zoomTo(scale);
      assert.deepEqual(await swipe(), { scrolled: true, edited: false });
    }

    await zoomTo(1);
    assert.deepEqual(await swipe(), { scrolled: false, edited: true });
  });
}

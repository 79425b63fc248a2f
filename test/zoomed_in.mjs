#!/usr/bin/env node
// Zooms a phone in on the picture. A page test can't, since its zoom ends when the fingers lift.
import assert from "node:assert/strict";
import { setTimeout as sleep } from "node:timers/promises";
import { visit } from "./chromium.mjs";

async function goToPicture() {
  const board = document.querySelector("#board");
  board.scrollIntoView({ block: "center", inline: "center" });
  for (let frame = 0; frame < 10; frame++) await new Promise(requestAnimationFrame);
  const { x, y, width, height } = board.getBoundingClientRect();
  return [x + width / 2 - visualViewport.offsetLeft, y + height / 2 - visualViewport.offsetTop];
}

for (const [width, height] of [[390, 800], [667, 375]]) {
  await visit([], async ({ send, run, open }) => {
    const screen = { width, height, deviceScaleFactor: 1, mobile: true };
    await send("Emulation.setDeviceMetricsOverride", screen);
    await send("Emulation.setTouchEmulationEnabled", { enabled: true, maxTouchPoints: 5 });
    await open();

    const touch = (type, ...touchPoints) => send("Input.dispatchTouchEvent", { type, touchPoints });

    // This swipes up from the middle of the picture, and says whether that scrolled or edited.
    async function swipeAt(pageScaleFactor) {
      await send("Emulation.setPageScaleFactor", { pageScaleFactor });
      const look = () => run(() => [visualViewport.pageTop, localStorage.getItem("drafts")]);
      const [x, y] = await run(goToPicture);
      const [top, saved] = await look();
      await touch("touchStart", { x, y });
      for (let step = 1; step <= 8; step++) await touch("touchMove", { x, y: y - 5 * step });
      await sleep(300);
      await touch("touchEnd");
      await sleep(300);
      const [topNow, savedNow] = await look();
      return { scrolled: topNow !== top, edited: savedNow !== saved };
    }

    assert.deepEqual(await swipeAt(3), { scrolled: true, edited: false });
    assert.deepEqual(await swipeAt(5), { scrolled: true, edited: false });
    assert.deepEqual(await swipeAt(1), { scrolled: false, edited: true });
  });
}

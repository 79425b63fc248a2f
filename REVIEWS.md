# Reviews

## 2027-01-08, a second review, at 623d29e

**Two bugs found,** both in the page and neither in the rules. Both were seen on the built page in Chromium, whose touch screen was emulated.

### Bug 1: on a small phone held sideways, the page gets stuck, and scrolling edits the plan

**Input.** Use a touch screen at 667 by 375, or 740 by 360, with nothing saved. "Let her graze" is about 600 px below the bottom edge. Flick up from the row of gardens, from (300, 70) to (300, 2) in 100 to 150 ms, and the page scrolls by 92 to 146 px. Then swipe up again, from (400, 300) to (400, 100).

**Right answer.** The page scrolls on, or the controls are in sight already. A player has to be able to reach the rope and "Let her graze", and trying to reach them shouldn't change the plan.

**What it did.** After the flick, the picture fills the screen from top to bottom, and the page won't scroll either way.

- The swipe draws a fence, so "Fences left" goes from 1 of 2 to 0 of 2. That's saved, and Undo is out of reach too. A swipe that starts on a fence moves it, which made the gardener's borrowed plan the player's own.
- A swipe in the 10 px margin beside the picture also draws a fence, and two fingers don't scroll. A reload comes back to the same place.
- It also happens if a phone at 375 by 667 is scrolled down 135 px to show "Let her graze", and is then turned sideways.

A slow drag in place of the flick stops short of the controls. Only a much harder flick got past the picture. At 844 by 390 the controls are beside the picture, and the page scrolls.

### Bug 2 (minor): the lawn vanishes when the browser resets its graphics

**Input.** Open The Cottage Lawn, and have Chromium restart its GPU process. I forced that with the DevTools command `Browser.crashGpuProcess`, under the flags `--enable-gpu --use-angle=swiftshader --enable-unsafe-swiftshader --ignore-gpu-blocklist --enable-gpu-rasterization`. A player would meet it only now and then, as when a graphics driver resets.

**Right answer.** The whole picture comes back, since the page is meant to show the lawn and shade her reach.

**What it did.** The goat, stake, fence and tulips came back on plain dark green, with no grass, soil, hedge or shading, and it was the same 15 s later. Changing the rope or moving the stake brought back only the shading. The lawn returned when she was let loose. No saved work was lost.

### What else was tried

- **The walk.** 15,000 random plans, run natively, in the eight gardens and in random layouts, with steps of 18 to 187 mm, where the tests use 200. The rope never jumped a post, she never stuck, and nothing was left to vanish at the end. On the page, a maze with every bed, wall and fence took 37 s to watch.
- **Upgrades.** Plans and scores that were made in real builds of 6651b41, 74c04d1 and bcbdb6a all came through. An old tab that was left open didn't harm My Garden.
- **Long use.** With 100 friends' layouts of 200 steps each (3.6 MB), an edit took 0.1 s.
- **Keys and focus,** on the slider, on the list of varieties, and after a button is disabled or removed. Also drags that leave the picture, resizing while she's loose, a link that arrives while the help is open, and screens from 320 to 1024 px wide.

Not tried: a real phone, a screen reader, the sounds, or any other browser.

### For the owner to decide

The earlier review's four questions are still open. These were seen too:

5. **Should a fence that ends inside a slanted wall's stones close the gap?** Open `#friend:2,red_emperor-750-750-500,wall-0-2250-5750-750:2500-2000-6000:12000-1000-4000-3750-0-3750-1250`. The fence runs from the hedge into the wall, and the bed looks shut in. But its post is 2 cm short of the wall's center line, so the rope seems to pass through the fence, and the forecast is "She can reach 7 tulips!"
6. **Should a stake that's let go in the shed or a bed go back?** In The Potting Shed, show the gardener's plan, and drag the stake from (5.75, 1) to (5.75, 3). It stays on the last grass that it crossed, (5.75, 1.75), with no objection, and the plan becomes yours. A layout's drag that ends in a bad place changes nothing.

### Small things

- In 9 of the 15,000 walks, her "pause for a few steps" ended in a leap of 1.5 m to 3.9 m.
- Lengthening the rope and shortening it again leaves an Undo step that changes nothing, and drops Redo.
- Pinching the picture to zoom in draws a fence.
- At 320 px wide, the percentage and the gold target run off the right edge. The page fits at 344 px.
- In a garden that allows no fences, a drag says "You've used all of your fences. Move one, or remove one first."

## 2027-01-08, at add4ffe

**No bug found.** All of this was tried on the built page, in Chromium.

- **The proved rules.** About 600 random layouts and plans, most of them crowded, with walls and fences that join, overlap and line up. The tufts eaten and standing, the tulips lost and the shading agreed with a separately written shortest-way search, allowing 2 cm of rope for the counts and a few more for the shading. The slowest took 0.6 s to graze with motion reduced. A grazing among six beds of the largest size gave the same counts watched as skipped.
- **Copying and Undo.** About 1,800 random steps in two tabs, with 64 copies, links, reloads, and keys pressed in the middle of a drag. The tabs always agreed, no copy changed A Friend's Garden or a best score, and each new copy had the old garden one step behind it. Copies were also made while the other tab was frozen, and while it was away and then came Back.
- **Links** that were cut short, percent-encoded, followed by punctuation, full of huge numbers, or 500 KB long.
- **Storage** that was blocked, full, and full and then freed. The page says that it couldn't save, and saves the copy with the next edit once there's room.
- **390 by 800,** with and without touch, in all ten gardens, and with a borrowed plan, a refused edit and the storage warning. The main buttons stayed in sight.

Not tried: a real phone, a screen reader, the sounds, or any other browser.

### For the owner to decide

Each was seen, and each follows a rule in README.md, but could cost a player some work. "The link" ends in:

    #friend:2,red_emperor-5000-4000-800,white_dream-8500-6500-500,wall-3500-2000-3500-6000,shed-7000-1000-9000-2500:4200-2000-4000

The questions:

1. **Should a friend's earlier garden be reachable without its link?** Open the link and lengthen the rope. Then open `#friend:0,red_emperor-2000-4000-800:4000-7000-4000:3000-7000-4000`. The message is "This plan came from a link. Undo brings yours back.", but Undo gives the new layout's opening plan. Neither Undo nor Back leads to the first garden. Its plan is still kept, and only its link brings it back. Opening your own link, to check it, replaces a friend's garden too.
2. **Should the garden that a copy replaces be kept somewhere besides Undo?** Copy the link's garden, and then make 200 edits. Undo now stops at the copy, and the old garden has gone for good. Each press of + or − in the layout counts as an edit.
3. **Does "exactly as it was" include Redo?** In My Garden, add a wall and Undo. Copy a friend's garden, and Undo. The one bed is back, but Redo now gives the copy, and the wall has gone for good.
4. **Should a link that's cut short count as chewed?** If it's cut between two fences, it opens as if it were whole. `#friend:2,red_emperor-5000-4000-800:2000-2000-4000-1000-3000-1000-5000` sets gold at 14%, and at 16% without its last four numbers.

### Small things

- A fence along the shed's front edge is painted behind the shed, so it can't be seen, though it uses up one of the allowance.
- A reload opens the garden that was last switched to in any tab, which may not be the one that this tab was showing.

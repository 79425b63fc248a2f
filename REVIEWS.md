# Reviews

## 2027-01-08, at add4ffe

**No bug found.** All of this was tried on the built page, in Chromium.

- **The proved rules.** About 600 random layouts and plans, most of them crowded, with walls and fences that join, overlap and line up. The tufts eaten and standing, the tulips lost and the shading agreed with a separately written shortest-way search, allowing 2 cm of rope for the counts and a few more for the shading. The slowest took 0.6 s to graze with motion reduced. A grazing among six beds of the largest size gave the same counts watched as skipped.
- **Copying and Undo.** About 1,800 random steps in two tabs, with 64 copies, links, reloads, and keys pressed in the middle of a drag. The tabs always agreed, no copy changed A Friend's Garden or a best score, and each new copy had the old garden one step behind it. Copies were also made while the other tab was frozen, and while it was away and then came Back.
- **Links** that were cut short, percent-encoded, followed by punctuation, full of huge numbers, or 500 KB long.
- **Storage** that was blocked, full, and full and then freed. The page says that it couldn't save, and saves the copy with the next edit once there's room.
- **390 by 800,** with and without touch, in all ten gardens, and with a borrowed plan, a refused edit and the storage warning. The main buttons stayed in sight.

Not tried: a real phone, a screen reader, the sounds, or any other browser.

### For the owner to decide

Each was seen, and each follows a rule in README.md, but could cost a player some work. "The link" ends in:

    #friend:2,red_emperor-5000-4000-800,white_dream-8500-6500-500,wall-3500-2000-3500-6000,shed-7000-1000-9000-2500:4200-2000-4000

The questions:

1. **Should a friend's earlier garden be reachable without its link?** Open the link and lengthen the rope. Then open `#friend:0,red_emperor-2000-4000-800:4000-7000-4000:3000-7000-4000`. The message is "This plan came from a link. Undo brings yours back.", but Undo gives the new layout's opening plan. Neither Undo nor Back leads to the first garden. Its plan is still kept, and only its link brings it back. Opening your own link, to check it, replaces a friend's garden too.
2. **Should the garden that a copy replaces be kept somewhere besides Undo?** Copy the link's garden, and then make 200 edits. Undo now stops at the copy, and the old garden has gone for good. Each press of + or − in the layout counts as an edit.
3. **Does "exactly as it was" include Redo?** In My Garden, add a wall and Undo. Copy a friend's garden, and Undo. The one bed is back, but Redo now gives the copy, and the wall has gone for good.
4. **Should a link that's cut short count as chewed?** If it's cut between two fences, it opens as if it were whole. `#friend:2,red_emperor-5000-4000-800:2000-2000-4000-1000-3000-1000-5000` sets gold at 14%, and at 16% without its last four numbers.

### Small things

- A fence along the shed's front edge is painted behind the shed, so it can't be seen, though it uses up one of the allowance.
- A reload opens the garden that was last switched to in any tab, which may not be the one that this tab was showing.

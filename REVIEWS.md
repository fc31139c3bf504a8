# Reviews

## 8 January 2027, at d77c459

One small bug was found, in the menu. None was found in the rules, the scores or taking a stroke out.

### Bug

**A double click on an order in the menu can play a stroke in it.**

- **Input.** In a window of 1366×657, open `?order=special`, click Menu, and double-click the middle of "2. Egg kottu".
- **Right answer.** Egg kottu opens untouched, as it does for one click. The player only chose an order, and never aimed at the griddle.
- **What it did.** It opened as `?order=egg&strokes=xC`, with 1 stroke in the tally. That stroke counts against par until it's noticed and undone.
- **Also seen.** At that size, 1 January in the calendar opened with `x1`. At 1280×800, today's order opened with `x1` from the point (354, 159), and Plain, for two with `x4` from (354, 495). Most other places on the menu were harmless.

### For the owner to decide

README.md allows the first three, and doesn't mention the last.

1. **Enter on Take out can play a stroke instead.** On `?order=egg&strokes=sC2`, press H, click the stroke, Tab to Take out and press Enter. The game becomes `sC2-xC`, which is served and scored, and nothing is taken out. At 1280×800 the offer covers the hint's words meanwhile. A mouse that rests on the rim does the same with its own chop. Should Enter press Take out while that has the focus?
2. **Take out can remove more than one stroke without saying so, and a reload makes that final.** On `?order=plain&strokes=sB1-xC-xA-xE`, the offer names only the first stroke, but taking it leaves `xC`. After a reload, Undo gives an empty game, and not the four strokes. Should the offer say when others will go too?
3. **The offer covers Undo sooner on a phone that's held sideways.** At 640×280 it did with 30 strokes, though not with 20. With 50 strokes at 320×454, or 80 at 360×560, it can cover the stroke that was tapped. Is that rare enough?
4. **Holding Delete goes on taking strokes out.** On `?order=special&strokes=sB1-xE-s32-xC`, holding it on the second stroke emptied the tally, the first stroke included. Each is a step for Undo. Should a held key take out just one?

### What was tried

All of it was on the built page in Chromium, with a mouse, keys and an emulated touch screen. No real phone was used, and nobody listened.

- About 1,800 random steps of play, Take out, Undo, Start over, reload, the menu, Back and Forward, compared after each with a separately written model. The address, the heaps, their heat, the scores and the counted days always agreed. In that model, all 1,111 recipes serve their order in its par. Shorter games weren't searched for.
- Double clicks on Take out at eleven sizes of screen, held keys, the focus, tooltips and Escape, and a link of 1,500 strokes.
- Take out just before or after midnight in three time zones, with the clock set back afterward, in two tabs, offline, and with storage full or blocked.
- Seventeen odd or damaged links, and hints after a Take out on eleven games, which all led to par.
- The page's proved rules: sound that's off or suspended, a clipboard that refuses, and pictures of the tags and the plates.

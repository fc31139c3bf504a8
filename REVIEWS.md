# Reviews

## 8 January 2027, at 0323ceb

This looked where the review below didn't. One bug was found, on a small phone that's held sideways. The double click in the menu, below, is still there.

### Bug

**On a small phone held sideways, the griddle doesn't fit the screen, and trying to scroll plays strokes.**

- **Input.** On a touch screen of 667×375, such as an iPhone 8's or SE's, open `?order=egg`. No food is in view. Swipe up on the ticket, from (333, 150) to the top. Then swipe up again, from (333, 335) to (333, 60), to see the rest.
- **Right answer.** The player can see all of the griddle, and can reach Undo without playing a stroke. The tickets ask that the page suit a phone, and a puzzle can't be planned on half its board. At 704×360 the griddle is 288 pixels high, and fits.
- **What it did.** The griddle was 648 pixels high, so at most three of its five rows showed whole. The second swipe didn't scroll, and played `s12`, which counts against par. Another played it again. Undo was still some 360 pixels below the screen. Once the griddle fills the screen, only a strip of 10 pixels at each side scrolls the page.
- **Also seen.** Swipes played strokes in the same way at 667×331, 640×360, 640×280 and 568×320. The griddle is too high at widths up to 703.

### For the owner to decide

README.md allows the first two, and doesn't mention the others.

1. **A link's notice hides the buttons on a phone.** At 390×664, 375×667 and 360×640, `?order=carrot&strokes=sB1-sC2-s2` puts its notice over Undo, Start over and Hint until it's dismissed or the page is scrolled. The notice also stays when another order is opened, where "2 strokes were kept" no longer applies. Should it go when the order changes, or sit elsewhere?
2. **A pinch on the griddle plays a sweep.** At 390×664 on `?order=special`, spreading two fingers from C3 didn't zoom, and played `sB1`. Should a pinch play nothing?
3. **A link whose `&` has become `&amp;` loses its strokes with no notice.** `?order=egg&amp;strokes=sC2` opens Egg kottu untouched. An earlier ticket said that a link never loses a stroke without telling. Does that cover this?
4. **A hint waits as long as a stalled connection does.** With the worker's file held up for 45 seconds, H on `?order=special&strokes=s32` said "The head cook is thinking…" for all of them. When the file was missing, the hint came at once. Should she give up on the worker after a few seconds?

### What was tried

All but the first was on the built page in Chromium, with a mouse, keys and an emulated touch screen. No real phone was used, and nobody listened.

- A separately written search of every shorter game, on the twelve and all 1,099 lines of the book. None beats its par. It did find each of 28 pars that were raised by one to check it.
- Hints on 746 random games of weekend orders, of which the slowest took half a second, and 25 hints asked for and dropped in a row.
- The sound's real samples through 13 replays, Stop and a frozen tab. Nothing clipped, the tally kept the beat, and memory barely grew.
- Ten years of scores and counted days, whose totals were right, and saved text that was cut short. Today's date in four more time zones, including a change of the clocks at midnight.
- The calendar's keys over a leap day, at both its ends and through a month's last midnight.
- Back with the menu open, after a reload and from another page, 330 Undos on a held key, and 14 more odd links.
- Slashes, wobbles, two fingers, both mouse buttons, Caps Lock, the number pad, and French and Russian keys. The letter keys do nothing in a Russian layout. Double clicks on Close and Next order, taps outside a dialog, and forced colors.

## 8 January 2027, at d77c459

One small bug was found, in the menu. None was found in the rules, the scores or taking a stroke out.

### Bug

**A double click on an order in the menu can play a stroke in it.**

- **Input.** In a window of 1366×657, open `?order=special`, click Menu, and double-click the middle of "2. Egg kottu".
- **Right answer.** Egg kottu opens untouched, as it does for one click. The player only chose an order, and never aimed at the griddle.
- **What it did.** It opened as `?order=egg&strokes=xC`, with 1 stroke in the tally. That stroke counts against par until it's noticed and undone.
- **Also seen.** At that size, 1 January in the calendar opened with `x1`. At 1280×800, today's order opened with `x1` from the point (354, 159), and Plain, for two with `x4` from (354, 495). Most other places on the menu were harmless.

### For the owner to decide

README.md allows the first three, and doesn't mention the last.

1. **Enter on Take out can play a stroke instead.** On `?order=egg&strokes=sC2`, press H, click the stroke, Tab to Take out and press Enter. The game becomes `sC2-xC`, which is served and scored, and nothing is taken out. At 1280×800 the offer covers the hint's words meanwhile. A mouse that rests on the rim does the same with its own chop. Should Enter press Take out while that has the focus?
2. **Take out can remove more than one stroke without saying so, and a reload makes that final.** On `?order=plain&strokes=sB1-xC-xA-xE`, the offer names only the first stroke, but taking it leaves `xC`. After a reload, Undo gives an empty game, and not the four strokes. Should the offer say when others will go too?
3. **The offer covers Undo sooner on a phone that's held sideways.** At 640×280 it did with 30 strokes, though not with 20. With 50 strokes at 320×454, or 80 at 360×560, it can cover the stroke that was tapped. Is that rare enough?
4. **Holding Delete goes on taking strokes out.** On `?order=special&strokes=sB1-xE-s32-xC`, holding it on the second stroke emptied the tally, the first stroke included. Each is a step for Undo. Should a held key take out just one?

### What was tried

All of it was on the built page in Chromium, with a mouse, keys and an emulated touch screen. No real phone was used, and nobody listened.

- About 1,800 random steps of play, Take out, Undo, Start over, reload, the menu, Back and Forward, compared after each with a separately written model. The address, the heaps, their heat, the scores and the counted days always agreed. In that model, all 1,111 recipes serve their order in its par. Shorter games weren't searched for.
- Double clicks on Take out at eleven sizes of screen, held keys, the focus, tooltips and Escape, and a link of 1,500 strokes.
- Take out just before or after midnight in three time zones, with the clock set back afterward, in two tabs, offline, and with storage full or blocked.
- Seventeen odd or damaged links, and hints after a Take out on eleven games, which all led to par.
- The page's proved rules: sound that's off or suspended, a clipboard that refuses, and pictures of the tags and the plates.

# Reviews

## 2027-01-09, at dab109b

I ran the released page in headless Chromium with no GPU, at 1,280 × 800 unless another size is given. "The pair" is two umbrellas of radius 200, at (-200, 0) and (200, 0).

### Bugs, worst first

**1. A tab of an earlier version overwrites a design that's on the shelf.**

- *Input:* Open the page as it was before the shelf (ed2c787), and draw three strokes on Courtyard. Leave that tab open, and open today's page at the same address in a second tab. "My design" joins the shelf, with 23 strokes. Rename it "Keeper", and wait a few seconds. In the old tab, pick "Four umbrellas, no ink".
- *Right answer:* Keeper still has its 23 strokes. README.md says that the old design joins the shelf once, and that what's drawn in an old tab after that isn't brought over.
- *What it did:* Keeper has 0 strokes, there's no notice, and Undo is disabled in the new tab. "Wash away" in the old tab does the same, even while the new tab has another design open, and the ink is still gone after a reload.
- The test "the last changes that a crash took from an earlier version's design are brought over too" expects such a replacement just after the page opens.

**2. A close-up poster of one stroke takes minutes.**

- *Input:* The pair, with one stroke of width 3.5 from (0, -100) to (0, 100), through the point where they touch. Press + until it zooms no further. Save a poster on the paper that's offered (A2, portrait), showing "The middle of the screen".
- *Right answer:* A poster in seconds. The screen weaves that view in 4 s, and a poster of 300 small rings among twelve umbrellas takes 19 s.
- *What it did:* It said "Weaving…" for 215 s, with up to 6 s between frames, and then saved the poster. At 67 pixels to the unit it took 48 s, and at 13 it took 8 s. A stroke of width 2 took 149 s at the greatest zoom. A GPU may well do better, but I had none to try.

**3. The eraser won't take a stroke by a large reflection that's thin.**

- *Input:* One umbrella of radius 100 at (0, 0), with a ring of radius 30 and width 1.5 round its center. Zoom out to 0.68 pixels to the unit. The only reflection is a ring about 450 pixels across, at a fifth of full strength. Tap it with the eraser at (333, 0), and then rub all the way round it.
- *Right answer:* The stroke is erased. README.md says that the eraser removes a stroke "if you rub it or one of its reflections", and the hint says "any reflection of it". This one can be seen and aimed at.
- *What it did:* Nothing. A ring of radius 50 is erased by its reflection.
- A test in eraser.tests spares a thread that's "too faint to have been aimed at", so the owner may want some such limit. Neither README.md nor the page gives one.

### For the owner to decide

- **Should a greater depth be able to take lace away?** With 50 long strokes across twelve umbrellas, the tally is 7,088 at Depth 2, 4,698 at Depth 3 and 4,680 at Depth 4. So the lace thins as Depth goes up, and nothing says that the budget ran out. README.md allows it, but the ticket's wish was to watch the lace build up.

An earlier ticket settled the gap at a point of contact, and the framing of ink that's thrown far, so I haven't listed those.

### What I tried, and found right

- **Depth:** Crossroads at every depth, a change partway through a stroke, a reload, two tabs, the keys while the slider or a dialog has the focus, and four phone and tablet sizes. A tab from before Depth didn't put it back to All: it said that its own change couldn't be saved.
- **The mirrors:** ten random designs at Depths 1 to 3, half with a stroke through a center, compared with reflections worked out separately. No ink was stray or too deep, and no reflection of ink on the pavement was missing. Points of contact at the greatest zoom, also near the square's edge, raised no error.
- **Files:** empty, cut short, doubled, deeply nested, with a byte order mark, with extreme hues, widths and places, and with fifteen odd names. Those that had odd names and were accepted were saved again unchanged.
- **The shelf:** two tabs on one design, a frozen tab, leaving and coming back, deleting in another tab, Escape at the question, and killing the browser just after drawing. No stroke was lost.
- **The rest:** twenty taps of the eraser on bare spots in a crowded design, which erased nothing, and 1,200 random keys, drags and scrolls, after which a reload gave the same picture.

## 2027-01-09, at 1b1efe7

A second look at the same code, in the same way, at what the review above didn't try. I didn't try its three bugs again. "The grid" is twelve touching umbrellas of radius 150, at x = ±150 and ±450, and y = 0 and ±300.

### Bugs, worst first

**1. After a failed save, a stroke in one design wipes out later work in another.**

- *Input:* The shelf holds Moth and Other, with one stroke each. Leave the browser no room (I used DevTools' `Storage.overrideQuotaForOrigin`, and waited 35 s for it to take hold). Draw a stroke in Moth, which brings up "This browser can't keep your changes", and open Other. Give the room back. A minute later, open a second tab, which shows Moth with one stroke, and draw eleven more there. They're saved. Go back to the first tab, and draw one stroke in Other.
- *Right answer:* Moth still has its 12 strokes. README.md says that nothing that's done to one design changes or loses another, and that between two tabs the later change wins.
- *What it did:* Moth went to the first tab's 2 strokes, in both tabs and after a reload. The second tab gave no notice, and its Undo was disabled. The first tab's notice went away, and its Undo doesn't bring the eleven back.

**2. Double-clicking a design to open it changes the design.**

- *Input:* Draw a stroke on each of Crossroads, Procession and Courtyard, in that order. In My designs, double-click the middle of Procession's button, at (506, 422), with 150 ms between the clicks. Then choose the eraser, and double-click Procession again, now at (506, 301).
- *Right answer:* Procession opens as it was. README.md says that a design comes back from the shelf exactly as it was, and that opening doesn't move it.
- *What it did:* With the pen, it gained a ring and moved to the top. With the eraser, it lost a stroke. Each change is saved, and nothing points it out. Undo is there until a reload. Double-clicking Crossroads in Patterns likewise put it on the shelf with a 22nd stroke.

**3. Zoomed in, a tap of the eraser on bare pavement erases a stroke.**

- *Input:* One umbrella of radius 200 at (0, 0), with a ring of radius 140 and width 8 round its center. Zoom in on its reflection at (202, 202), to 108 pixels to the unit. Tap the eraser at (204.6, 204.6).
- *Right answer:* Nothing is erased. The eraser is 14 pixels across, and the nearest ink is 114 pixels away.
- *What it did:* It erased the ring. It reaches 41 pixels at 33 pixels to the unit, and 21 at 13.

**4. After Show all, one step of the keyboard's eraser takes strokes that it never passed over.**

- *Input:* On a first visit's Courtyard, press E, the left arrow eight times, D, 0, the up arrow, and D.
- *Right answer:* At most the two strokes under that step of 10 pixels go, as they do when 0 comes before the first D. README.md says that a sweep takes what it crosses.
- *What it did:* Ten of the 20 strokes went. They're one Undo step.

**5. Past 20,000 units from the middle, the eraser misses, and the pen draws somewhere else.**

- *Input:* Open a file with the pair and a stroke of width 100 from (30000, -5000) to (30000, 5000), which README.md allows. All of it is in view. Tap it with the eraser at (30000, 0). Then draw from (22000, -2000) to (28000, 2000).
- *Right answer:* The stroke is erased. The new one is drawn under the pointer, or the page shows that the square ends there.
- *What it did:* It erased nothing. The slanting stroke came out as an upright line at x = 20,000, up to 245 pixels from the pointer, on pavement that shows no edge.

### For the owner to decide

- **Should a poster's file say how large it is?** The PNG has no resolution in it (no pHYs chunk), so a program that opens it can't tell that it's A2 at 300 to the inch. Only the dialog says so.
- **Should a pen draw if the hand lands first?** With a touch already resting on the square, a pen's stroke moves the view and draws nothing. The tests cover a hand that lands after the pen.
- **How slow may the eraser be in a crowded design?** On the grid with 100 wavy strokes across it, a sweep of 730 pixels that erases nothing takes 10 s, even at Depth 1, whose picture is woven in 0.3 s. With 100 scribbles, on a busier machine, one quick sweep froze the page for 39 s.
- **Should the eraser keep to what the budget has drawn?** On the grid with 400 small rings, I tapped 200 spots that had no ink within 9 pixels. One, beside a point of contact, erased a ring.
- **Should the keys reach further, or less far?** [ does nothing when it's typed with Ctrl and Alt, or with Alt, as some keyboards need, and E does nothing on a Russian layout. Delete removes the selected umbrella while the Patterns menu is open.

### What I tried, and found right

- **Size:** a shelf of about 100 designs of 20,000 points each, which reloads in a second and keeps its names unique, deleting while its pictures are painted, and a stroke of 3,000 points. A2 posters of three crowded designs each took under 30 s.
- **Odd contacts:** rims that just miss or just overlap, and radii of 24 and 900 touching near the square's corner, zoomed to between 34 and 60 pixels to the unit. None raised an error. The eraser answers at once at a point of contact.
- **The rest:** clearing the site's data under an open tab, whose next stroke saved its design again, the keys behind each of the four dialogs and while a poster is woven, and the poster's dialog at 640 × 360, 568 × 320 and 320 × 568.

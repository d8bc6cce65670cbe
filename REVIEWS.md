# Reviews

## 2027-01-09, at dab109b

I ran the released page in headless Chromium with no GPU, at 1,280 × 800 unless another size is given. "The pair" is two umbrellas of radius 200, at (-200, 0) and (200, 0).

### Bugs, worst first

**1. A tab of an earlier version overwrites a design that's on the shelf.**

- *Input:* Open the page as it was before the shelf (ed2c787), and draw three strokes on Courtyard. Leave that tab open, and open today's page at the same address in a second tab. "My design" joins the shelf, with 23 strokes. Rename it "Keeper", and wait a few seconds. In the old tab, pick "Four umbrellas, no ink".
- *Right answer:* Keeper still has its 23 strokes. README.md says that the old design joins the shelf once, and that what's drawn in an old tab after that isn't brought over.
- *What it did:* Keeper has 0 strokes, there's no notice, and Undo is disabled in the new tab. "Wash away" in the old tab does the same, even while the new tab has another design open, and the ink is still gone after a reload.
- The test "the last changes that a crash took from an earlier version's design are brought over too" expects such a replacement just after the page opens.

**2. A close-up poster of one stroke takes minutes.**

- *Input:* The pair, with one stroke of width 3.5 from (0, -100) to (0, 100), through the point where they touch. Press + until it zooms no further. Save a poster on the paper that's offered (A2, portrait), showing "The middle of the screen".
- *Right answer:* A poster in seconds. The screen weaves that view in 4 s, and a poster of 300 small rings among twelve umbrellas takes 19 s.
- *What it did:* It said "Weaving…" for 215 s, with up to 6 s between frames, and then saved the poster. At 67 pixels to the unit it took 48 s, and at 13 it took 8 s. A stroke of width 2 took 149 s at the greatest zoom. A GPU may well do better, but I had none to try.

**3. The eraser won't take a stroke by a large reflection that's thin.**

- *Input:* One umbrella of radius 100 at (0, 0), with a ring of radius 30 and width 1.5 round its center. Zoom out to 0.68 pixels to the unit. The only reflection is a ring about 450 pixels across, at a fifth of full strength. Tap it with the eraser at (333, 0), and then rub all the way round it.
- *Right answer:* The stroke is erased. README.md says that the eraser removes a stroke "if you rub it or one of its reflections", and the hint says "any reflection of it". This one can be seen and aimed at.
- *What it did:* Nothing. A ring of radius 50 is erased by its reflection.
- A test in eraser.tests spares a thread that's "too faint to have been aimed at", so the owner may want some such limit. Neither README.md nor the page gives one.

### For the owner to decide

- **Should a greater depth be able to take lace away?** With 50 long strokes across twelve umbrellas, the tally is 7,088 at Depth 2, 4,698 at Depth 3 and 4,680 at Depth 4. So the lace thins as Depth goes up, and nothing says that the budget ran out. README.md allows it, but the ticket's wish was to watch the lace build up.

An earlier ticket settled the gap at a point of contact, and the framing of ink that's thrown far, so I haven't listed those.

### What I tried, and found right

- **Depth:** Crossroads at every depth, a change partway through a stroke, a reload, two tabs, the keys while the slider or a dialog has the focus, and four phone and tablet sizes. A tab from before Depth didn't put it back to All: it said that its own change couldn't be saved.
- **The mirrors:** ten random designs at Depths 1 to 3, half with a stroke through a center, compared with reflections worked out separately. No ink was stray or too deep, and no reflection of ink on the pavement was missing. Points of contact at the greatest zoom, also near the square's edge, raised no error.
- **Files:** empty, cut short, doubled, deeply nested, with a byte order mark, with extreme hues, widths and places, and with fifteen odd names. Those that had odd names and were accepted were saved again unchanged.
- **The shelf:** two tabs on one design, a frozen tab, leaving and coming back, deleting in another tab, Escape at the question, and killing the browser just after drawing. No stroke was lost.
- **The rest:** twenty taps of the eraser on bare spots in a crowded design, which erased nothing, and 1,200 random keys, drags and scrolls, after which a reload gave the same picture.

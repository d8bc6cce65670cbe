# Inside Out Umbrellas

A few umbrellas stand on a rainy square. Each is a round mirror that swaps its inside and outside, so whatever you draw between them repeats, ever smaller, into lace.

    stet run --watch    # serves it at http://127.0.0.1:8080
    stet test           # the page tests need Chromium
    stet release        # writes the site to site/dist

It's written in Stet, whose pages are experimental. It has been tried only in Chromium.

## Using it

- **Draw** on the pavement with the pen, or drag out a ring. To start a stroke on an umbrella, pin the umbrellas. The eraser removes a stroke if you rub it or one of its reflections. It's a square of 14 pixels, and takes only ink that it touches, to within a pixel. A tap takes one stroke. A sweep takes all that it crosses, but by their reflections only one for every 7 pixels.
- **With only a keyboard,** D puts the tool down in the middle of the screen and lifts it again, and the arrows slide the square underneath. While Patterns has the focus, as it does just after you pick one, the up and down arrows open it.
- **Drag an umbrella** to move it, and its rim to resize it. Rims snap together when they're close, and that's where the chains close up. There can be up to twelve.
- **A double click or tap** that closes a dialog or a menu counts once. Its second half does nothing to the square, unless you go on to drag. A button that stays where it is takes both halves, so one on Save to a file downloads twice.
- **Scroll or pinch** to zoom into the lace, which is woven afresh for each view.
- **If the square jumps under a drag,** the drag ends first, as if you'd let go. The arrows, and zooming about the tool's own point, aren't jumps.
- **Save a poster** as a PNG, from A4 to 18 × 24 inches at 300 pixels to the inch, by night or by day, with or without the umbrellas.

Patterns has five designs to start from, and the question mark lists the keys. **Add an umbrella** puts one near the middle of the screen, clear of your strokes, and the view pulls back if any of it is hidden.

### Depth

**Depth** goes from 1 to 8 and then All, where it starts. Slide it, or step it down and up with the comma and the full stop, which stop at its ends.

- **A copy's depth** is how many times it has been reflected, and being thrown out from under an umbrella counts. Deeper copies are left out, also while you draw or drag. The others keep their place, color and width, and your own strokes always show.
- **The tally** counts what's drawn, and names any depth but All, as in "84 reflections, to depth 1".
- **The poster and its preview** follow it, and the shelf's pictures don't.
- **The eraser** can't take a stroke by a reflection that's left out.
- **It belongs to no design.** It outlasts a reload and opening another design, isn't in a design's file, and isn't an Undo step.
- **Changing it** doesn't move the view or drop a stroke that's under way. Show all and the poster frame a design alike at every depth.

### The shelf

**My designs** lists your designs, each with a picture, and there you can open, rename, duplicate, delete or save any of them to a file. The open one's name is at the top of the page, and pressing that renames it. Daylight, rain, Depth, hiding the umbrellas and the tools belong to no design.

- **Saving.** Each change is kept in your browser at once, and outlasts a crash. If the browser can't keep it, a notice says so, and saving to a file still works.
- **A refused change** is saved by itself within ten seconds of there being room, if its tab is still open. But if another tab has saved a later change to that design, the refused one is dropped, and both tabs show the later one. That goes for renaming and deleting too.
- **Order.** A design moves to the top when it joins the shelf, or its ink or umbrellas change. Opening and renaming don't move it.
- **Patterns.** Picking one starts a new design with its name, or "Untitled" for the one without ink. That joins the shelf when it's first changed or renamed, and so does a first visit's Courtyard.
- **Names** are trimmed, have 1 to 60 characters, and are unique, ignoring case. A rename that breaks this is refused. A newcomer whose name is taken gets the lowest free "(2)", "(3)" and so on, in place of any such ending, with the rest shortened to fit.
- **Opening** a design frames all of it, and drops the selection and any unfinished stroke. Duplicating opens the duplicate.
- **Undo.** Each design has its own 200 steps, which outlast switching but not a reload. A duplicate starts with none. Picking a pattern, renaming and deleting aren't steps.
- **Deleting** asks first. If the design was open, the top one opens, or Courtyard if none is left.
- **Tabs.** Each has its own open design, and a reload stays on it if it's on the shelf, or else opens the top one. Tabs on one design follow each other, and another tab's change to a design ends its Undo here. A design that another tab deletes stays on the screen, and rejoins the shelf if it's changed.
- **The one design that earlier versions kept** joins the shelf once, as "My design". For five seconds after the page that brought it over opens, it may catch up on changes that a crash took, unless it has been changed or renamed. After that, nothing from an earlier version replaces it.
- **A design that can't be read** gets a notice, is never overwritten, and hides no others. "Don't show again" puts the notice away for good.

### Files

**Save to a file** downloads one design, as NAME.umbrellas.json. A poster's name begins with the design's too. **Open a file** adds a design to the shelf and opens it, and never replaces another. A file that isn't a design, or breaks a limit, is refused whole, with the reason.

The file is JSON, in UTF-8:

    {
      "format": "inside-out-umbrellas",
      "version": 1,
      "name": "Moth",
      "umbrellas": [{"rim": {"center": {"x": -200, "y": 0}, "radius": 200}, "hue": 352}],
      "strokes": [{"points": [{"x": 20, "y": -100}, {"x": 20, "y": 100}], "ink": "mint", "width": 3.5}]
    }

Every field is needed, and no other is allowed. Lengths are in the square's units, from its middle, with y pointing down.

| Part | Limits |
|-|-|
| name | 1 to 60 characters, once it's trimmed |
| umbrellas | At most twelve, which may touch but not overlap |
| center, radius | x and y from -20,000 to 20,000, and a radius from 24 to 900 |
| hue | The canopy's color, as a whole number of degrees round the color wheel |
| points | Two or more, each within 100,000 of the middle |
| ink | lamplight, poppy, orchid, rain, mint or pearl |
| width | Over 0, and at most 100 |

### Known limits

- A close-up poster of ink that runs through a point where two rims touch can take minutes.
- The eraser can't take a stroke by a reflection that's under a fifth of a pixel wide, though so faint a thread may still be seen.
- The tools stop at 20,000 units from the middle, each way, so past that the pen draws along that unmarked edge, and the eraser can't reach ink that a file has put there.
- In a crowded design the eraser is slow, with a sweep taking ten seconds or more, and it doesn't go by the budget, so it may take a stroke by a reflection that the budget left undrawn.
- A poster's file doesn't record its print size, so choose the paper, or 300 pixels to the inch, when you print it.
- A pen doesn't draw if a hand lands on the square first, and moves the view instead.
- Some keys don't work on other keyboard layouts, such as the letters on a Russian one, or a [ that needs Alt.
- Delete removes the selected umbrella even while the Patterns menu is open.

## Its rules

The proofs are in the files named, and share these gaps, which only tests cover:

- **They don't reach the canvas.** They're about the copies that the search finds, and the short straight *dashes* that those are made of. Painting the dashes is only tested, as is giving the search the right design, budget and depth.
- **They trust the program's own geometry:** its formulas for mirrors, its measure of a copy, and its cutting of a stroke where that passes under an umbrella. The tests check those against reflecting in one mirror at a time.
- **They don't show that anything is drawn.** A search that found no copies would satisfy them.

In these rules a pixel is the canvas's, and on a poster it's two printed pixels wide.

**No copy is reflected in the same umbrella twice in a row.**

- *Proved* (route.stet, source.stet, weaver.stet): the list of umbrellas that a copy is reflected in never names one twice in a row, and the copy is traced through just those mirrors, in that order.

**The drawing budget goes to the largest visible copies first.** The budget is 200,000 dashes for the screen and 800,000 for a poster. A stroke that's under way has a budget of its own. A copy's size is the longer side of the box round the middle of its line, wherever its ink touches the picture.

- *Checked on every call* (weaver.stet): no copy turns out over a 64th of a pixel larger than the search had allowed for. If one did, the weaving would stop with an error.
- *Proved, given that check* (queue.stet, weaver.stet): the copies that are found come largest first, to within a 64th of a pixel. They never overdraw the budget, none comes after it's declared spent, and none of it goes to your own strokes.
- *Proved* (weaver.stet, neck.stet), of one step of the search: it passes over a copy that it knows of only if that's estimated to be out of view or too small, or is deeper than the chosen depth or the limit on a chain, which is given below.
- *Only tested:* that **no larger copy is missed.** That needs the estimates to be right, and the search to take every step and stop only when the next copy doesn't fit. The tests compare it with a list of every copy (census.tests), from seven reflections among three umbrellas to three among twelve. They also follow chains between touching rims for up to 20,000 links, and check that the budgets pay for all of every pattern, at 1,200 × 800 pixels and on the largest poster.

**No copy that's deeper than the chosen depth is drawn on the square or on a poster.**

- *Proved* (weaver.stet): a search that's given a depth finds no copy that has been reflected more times than that, counting throws from under an umbrella.
- *Proved* (depth.stet): a step up or down goes to the next of 1 to 8 and All, and stays put at the ends.
- *Only tested:* that the keys and the slider set the depth, and that the square, a stroke that's under way, the poster, its preview and the eraser all follow it. So is that every copy within the depth is found, with the same dashes as at All.

**Choosing a depth never changes a design, or its place on the shelf.** That's only tested.

**At All, the depth changes no picture.** That's only tested, by running the tests of pictures at All unless they're about Depth.

**A stroke through a center is split cleanly, and throws no stray line.**

- *Proved* (trace.stet, warp.stet): no dash is over 48 pixels long, and each one joins the reflections of two points that don't have the center between them. For a deeper copy, the center is the point that its reflections throw to infinity.
- *Only tested:* that those points are on the stroke, that both halves are drawn and follow the true curve to about a quarter of a pixel, and that the canvas's pen is lifted at the split, for thin ink and thick.

**Umbrellas may touch, but never overlap.**

- *Proved* (layout.stet): no two of a design's umbrellas overlap by more than about a millionth of a unit. Giving one a new place or size leaves the others alone, and is refused only if it would overlap one or be out of bounds.
- *Proved* (design_file.stet): the umbrellas that are read from a file stand just as they're listed, or the file is refused.
- *Checked as it's read:* a design that the browser has kept.
- *Only tested:* which umbrella a drag moves and to where, the snap, keeping a new umbrella clear of the ink, and that good files aren't refused.

**Nothing that's done to one design changes or loses another, and a design leaves the shelf only when it's deleted.** Most of this is only tested.

- *Proved* (app.stet): the page's function for removing a design is only called after a yes to a question.
- *Proved* (shelf.stet): the record that's made for a changed design has exactly its umbrellas and strokes, and is ranked above the others. It keeps its name, or if it's new to the shelf gets one that no other has.
- *Proved* (names.stet): a typed name is accepted exactly when, once trimmed, it has 1 to 60 characters and differs by more than case from each name that it's checked against.
- *Only tested:* that the design which is removed is the one that was asked about, that nothing else removes or overwrites one, that the record is stored, and all that happens between tabs. So are checking a name against the right designs, listing by rank, and giving a newcomer the lowest free number.

**An older change never replaces a later one.**

- *Proved* (ledger.stet), of what a tab decides each time that it reads a design: a change that has had to wait stays to be saved only if the browser holds the version that it was made on, or an older change, and then it isn't given up. Nothing is left to be saved over a design that was found damaged.
- *Only tested:* a change's first try, that the page reads a design before it writes it, the times that changes are given, the retrying, and the limit on an earlier version's design. So is that tabs whose saves overlap all end with the last change. There the older can be stored for a moment, until the tab that has the later one puts that back, so that tab has to be still open.

**Opening a design never changes it, or its place on the shelf.** That's only tested, with single and double clicks.

**A tool marks or erases only where you took it,** apart from the known limits above. That's only tested: by each key, zoom button, wheel and change of window partway through a stroke, and by comparing the eraser's reach with the ink of generated strokes and their first reflections.

**A design comes back from the shelf, or from its file, exactly as it was.** That's only tested, with every pattern and with generated designs for files, and in Chromium for both.

The gestures, the eraser, the wearing out of ink, the framing, Undo and its 200 steps, saving, and everything on the screen are only tested, mostly by reading pixels back in Chromium. For a poster, the tests read the pixels of the preview and of saved A4 files, and the dimensions of the largest file. The message for a browser that can't make so large a picture, the shelf's return after a crash, a browser that refuses even a deletion, and a browser that allows no IndexedDB have only been tried by hand.

## Where the brief was silent

- **Ink wears out when it's magnified.** An umbrella throws out any ink that's under it, and that may land under another and be thrown out again, without end. At full width those arcs buried the picture. So thrown ink gets thinner as it's stretched, and is gone at the fourth throw. Ink that has worn away doesn't count as visible.
- **Each point of ink wears by its own throws,** whatever the rest of its stroke does. Ink that's under no umbrella never wears, and has the reflections that it would have as a stroke of its own, as wide and as strong. Ink that's thrown onto the pavement wears no further.
- **A stroke that crosses a rim is still one stroke,** to the eraser and to Undo. Its parts aren't copies of their own: all that's left of it after a run of reflections is one copy, for its size and for the tally, and joins up wherever both sides of a crossing show.
- **Your own strokes are always drawn,** and cost none of the budget.
- **Copies that Depth leaves out cost none of the budget.** So in a design that's too crowded for the budget, a lower depth shows small copies that All has no room for, and its tally may be higher.
- **Depth is a slider.** While it has the focus, the arrows move it, and not an umbrella or the view. On a phone it shares a row with the inks, so that the square is no smaller. Like Daylight, it's the same in every tab, and a change partway through a sweep of the eraser counts from then on.
- **The search stops** at copies under 0.15 pixels. A chain of those would look like a line, so each chain ends short of the point where two rims touch, by a few pixels at first and by tens or more when zoomed far in. It also stops at 100,000 shrinking reflections, which only ink within a unit or so of that point can reach. The limit is 2,000 if any rims overlap by over a ten-billionth of a unit, which the layout allows and the snap avoids.
- **While you drag,** each frame draws what it has time for, largest first. The rest fills in when you stop, which takes a few seconds in a crowded design. With fifty or more long strokes across twelve umbrellas, a frame may have time for no copies at all.
- **The whole design,** on a poster, for Show all and when the page opens, starts from the box round the umbrellas and the strokes. It also takes in each stroke's reflection in each single umbrella, if all of that stays within the box grown on every side by its longer side. One that strays further isn't counted at all, and nor are deeper reflections, so those may be cut off.
- **A long stroke survives an interruption.** If a second finger lands on a finger's stroke, or the pointer is interrupted, a Pen stroke whose path is 48 screen pixels or longer is kept as far as it had got, as one Undo step. A shorter one is dropped, since that's how a pinch begins, and rings, erasing and umbrella drags are taken back.
- **Any stroke that's still being drawn is dropped** by Escape, Undo, opening a design, another tab's change to this one, or the press of another mouse or pen. Undo can't bring it back.
- **A jump** is any change of view, but an arrow's, that moves the square under the tool: Show all, a zoom about some other point, or a change in the window's size. The keyboard's tool is in the middle, so the zoom keys and the window leave it down, and the wheel lifts it. A Show all that moves nothing ends nothing, and a drag that only moves the view goes on.
- **A double click's second half** is a press within half a second of a click in a dialog, a menu or a notice, and within 10 pixels of it, or 30 for a finger or a pen. It doesn't work a control that was underneath either, and nor does a third click. On the square it becomes a drag once it has moved 8 pixels, or 12 for a finger or a pen.
- **A character** in a name is what a reader sees as one, so an accented letter or an emoji counts once. A numbered ending is a space and any digits in parentheses.
- **A pattern that isn't on the shelf yet** shows its plain name, and is numbered when it joins. Confirming a rename puts it there even if the name is the same.
- **If two tabs give out one name at the same moment,** the design that's higher on the shelf is then numbered. If they change one design at the same moment, the later change wins.
- **A design is saved whole,** so another tab's later rename drops a refused stroke too. If two tabs' changes to one design were both refused, the later by the device's clock stays, whichever is saved first. Numbering a name never counts as the later change.
- **A deletion doesn't wait for other refused changes,** since it may be what makes room for them.
- **The earlier versions' design is left where it was,** so a tab that still runs one of them goes on with it, and what's drawn there after it has joined the shelf, and after those five seconds, isn't brought over.
- **The shelf's pictures** follow the daylight, and always show the umbrellas. Those in view are painted first, with 15,000 dashes each.
- **A file's name** has only the first 200 bytes of the design's, and the browser replaces characters such as "/". The file holds the whole name.
- **A new umbrella** counts as hidden if it's under the tally, which is longer when it names a depth, or the zoom buttons. If ink leaves no room for it anywhere on the square, it's made smaller, and failing that a notice says so.

## The code

It's all in site/src.

| For | Read |
|-|-|
| The mirrors | plane, warp, route |
| From a stroke to its copies | stroke, source, depth, queue, weaver, neck, trace, frame |
| Changing a design | design, layout, snap, clearing, gesture, eraser, patterns, shapes |
| Names, the shelf's order, and files | names, shelf, design_file |
| Saving, and which tab's change stays | ledger, disk |
| The page's state | studio (the open design), library (whole designs), store and earlier (what the browser keeps), viewport, weather |
| Painting | brush, lace, scenery, colors, layers, poster, paper, thumbnails |
| Controls and views | app, stage, double_click, marks, rain, panel, hint, keys, sight, help, notices, poster_dialog, shelf_dialog, rename_dialog |

The tests share model.tests and census.tests, which are slow and obvious geometry, square.tests, which drives the page, and png_file.tests and inflate.tests, which read a saved poster.

It uses Stet's look, icons, dialog, menus, toasts, tooltips, shortcuts, uploads' file button, extra/undo, extra/gestures and extra/zoomable's buttons. It leaves out extra/zoomable's frame, which enlarges a finished picture that has edges, extra/panes, since the tools gain nothing from a wider panel, and extra/data_table, since the shelf is a list of pictures in a fixed order, with no columns to sort or filter.

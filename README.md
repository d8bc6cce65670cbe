# Inside Out Umbrellas

This is a web page for drawing lace. A few umbrellas stand on a rainy square, and each is a round mirror that swaps its inside and outside. Whatever you draw between them repeats, ever smaller, and you can save the result as a poster.

It's written in Stet, whose pages are experimental, and it has been tried only in Chromium.

    stet run --watch    # serves it at http://127.0.0.1:8080
    stet test           # runs the tests, which need Chromium
    stet prove          # proves the claims
    stet release        # writes the site to site/dist

## From a first stroke to a poster

1. Run `stet run --watch`, and open http://127.0.0.1:8080. A first visit shows Courtyard, which is one of five patterns.
2. Press **Patterns**, and pick **Four umbrellas, no ink**.
3. Drag a short stroke across the gap in the middle. A copy appears in each umbrella, with smaller copies beside it.
4. Drag an umbrella outward and watch the lace change, and then press **Undo**.
5. Press **Untitled** at the top of the page, type Moth, and press Enter.
6. Press **Save a poster**, choose A4 as the paper, and press **Download**. Your browser saves Moth-2480x3508.png.

The design is now under **My designs**. The question mark at the top of the page lists the keys.

## How it behaves

### Drawing and erasing

Draw on the pavement with the pen, or drag out a ring. To start a stroke on an umbrella, pin the umbrellas.

The eraser is a square of 14 pixels. It removes a whole stroke if it touches that stroke or a reflection of it, to within a pixel. A tap takes one stroke. A sweep takes all that it crosses, but by their reflections only one for every 7 pixels.

With only a keyboard, D puts the tool down in the middle of the screen and lifts it again, and the arrows slide the square underneath. While Patterns has the focus, as it does just after you pick one, the up and down arrows open it.

A drag can end early in three ways:

- **It's finished, as if you'd let go, if the square is about to jump under the tool.** That means a Show all that moves anything, a zoom about some other point, or a change in the window's size. The keyboard's tool is in the middle, so the zoom keys and the window leave it down, and the wheel lifts it. Sliding the square with the arrows isn't a jump, and a drag that only moves the view goes on.
- **It's taken back if a second finger lands on the first one's drag, or the pointer is interrupted.** But a stroke of the Pen tool whose path is at least 48 pixels long is kept as far as it had got, as one Undo step.
- **It's dropped for good** by Escape, Undo, opening a design, another change to this one here or in another tab, or the press of another mouse or pen.

### Umbrellas

Drag an umbrella to move it, and drag its rim to resize it. There can be twelve, which may touch but never overlap. Rims snap together when they're close, and that's where the chains of lace close up.

**Add an umbrella** puts one near the middle of the screen, clear of your strokes. If they leave no room anywhere on the square, it's made smaller, and failing that a notice says so. The view pulls back if any of it is off the screen, or under the tally of reflections or the zoom buttons.

### The lace

Each reflection of a stroke is a *copy*, which is drawn as short straight *dashes*. Scroll or pinch to zoom in, and the lace is woven afresh for that view. The pixels here are the canvas's, and on a poster each is two printed pixels wide.

- **No copy is reflected in the same umbrella twice in a row.**
- **The budget goes to the largest visible copies first.** It's 200,000 dashes for the screen and 800,000 for a poster. A copy's size is the longer side of the box round the middle of its line, wherever its ink touches the picture. Your own strokes are always drawn and cost nothing, and a stroke that's under way has a budget of its own.
- **While you drag,** each frame draws what it has time for, and the rest fills in when you stop. In a crowded design that takes a few seconds, and with fifty or more long strokes across twelve umbrellas, a frame may have time for no copies at all.
- **A stroke through an umbrella's center is split cleanly,** and throws no stray line across the picture.
- **Ink wears out when it's magnified.** An umbrella throws out any ink that's under it, which may land under another and be thrown again. So that those arcs don't bury the picture, thrown ink thins as it's stretched, and is gone at the fourth throw, when it no longer counts as visible. Each point wears by its own throws alone. Ink on the pavement, whether drawn or thrown there, wears no further, and has the reflections that it would have as a stroke of its own.
- **A stroke that crosses a rim is still one stroke,** to the eraser and to Undo. All that's left of it after a run of reflections is one copy, for its size and for the tally, and joins up wherever both sides of a crossing show.
- **Copies under 0.15 pixels aren't drawn.** So each chain ends short of the point where two rims touch, by a few pixels at first and by tens or more when zoomed far in. A chain also ends at 100,000 shrinking reflections, which only ink within a unit or so of that point can reach. That limit is 2,000 if any rims overlap by over a ten-billionth of a unit, which a file allows and the snap avoids.

### Depth

A copy's depth is how many times it has been reflected, counting throws from under an umbrella. The **Depth** slider goes from 1 to 8 and then All, where it starts. The comma and the full stop step it down and up, and stop at its ends. While the slider has the focus, the arrows move nothing else. On a phone it shares a row with the inks.

Deeper copies are left out of the square, a stroke that's under way, the poster and its preview, and the rest keep their place, color and width. The eraser can't use a copy that's left out, and goes by the depth as it is at each moment of a sweep. Those copies cost none of the budget, so in a crowded design a lower depth may show more than All does. The tally counts what's drawn, and names any depth but All, as in "84 reflections, to depth 1".

Depth, Daylight, Rain, Hide and the tools belong to no design, so changing them isn't an Undo step, and never changes a design, its file or its place on the shelf. All but the tools outlast a reload, and are the same in every tab. Changing the depth doesn't move the view, alter the framing or drop a stroke.

### Posters and framing

**Save a poster** makes a PNG, from A4 to 18 × 24 inches at 300 pixels to the inch, by night or by day, with or without the umbrellas. It shows the whole design or the middle of the screen.

The *whole design*, which Show all and opening a design also frame, starts from the box round the umbrellas and the strokes. It takes in each stroke's reflection in each single umbrella, if all of that stays within the box grown on every side by its longer side. One that strays further isn't counted at all, and nor are deeper reflections, so those may be cut off.

### My designs

**My designs** is the *shelf*, where you can open, rename, duplicate or delete a design, or save it to a file. A design comes back from the shelf or its file exactly as it was, and nothing that's done to one changes or loses another.

- **Picking a pattern** starts a new design with its name, or "Untitled" for the one without ink. That joins the shelf when it's first changed or renamed, even to the same name, and so does a first visit's Courtyard.
- **A design moves to the top** when it joins the shelf, or its ink or umbrellas change. Opening and renaming don't move it.
- **Opening** a design never changes it. It shows all of it, and drops the selection. Duplicating opens the duplicate.
- **Names** are trimmed, have 1 to 60 characters, and are unique, ignoring case. An accented letter or an emoji is one character. A rename that breaks this is refused. A design that joins under a taken name gets the lowest free "(2)", "(3)" and so on, in place of any ending of a space and digits in parentheses, with the rest shortened to fit.
- **Each design has its own 200 steps of Undo,** which outlast switching but not a reload. A duplicate starts with none. Picking a pattern, renaming and deleting aren't steps.
- **A design leaves the shelf only when it's deleted,** and deleting asks first. If it was open, the top one opens, or Courtyard if none is left.
- **The pictures** follow the daylight, and always show the umbrellas and every depth. Those in view are painted first, with 15,000 dashes each.

### Saving, and several tabs

Each change is kept in your browser at once, and outlasts a crash. If the browser refuses one, a notice says so, saving to a file still works, and the browser asks before the tab is closed. While the tab stays open, the change is saved within ten seconds of there being room. A deletion doesn't wait for other refused changes, since it may be what makes room for them.

Each tab has its own open design. A reload stays on it if it's on the shelf, and otherwise opens the top one. Tabs on one design follow each other, and another tab's change to its ink or umbrellas ends its Undo here. A design that another tab deletes stays on the screen, and rejoins the shelf if it's changed.

**An older change never replaces a later one,** going by the device's clock. That covers drawing, renaming and deleting, whether either was refused and whichever is saved first, and every tab then shows the later one. A design is saved whole, so another tab's later rename drops a refused stroke. If two tabs give out one name at the same moment, the design that's higher on the shelf is numbered, and that never counts as the later change.

A design that can't be read gets a notice, is never overwritten, and hides no others. "Don't show again" puts the notice away for good.

Versions from before the shelf kept one design, which joins the shelf once, as "My design". For five seconds after the page that brought it over opens, it may catch up on changes that a crash took, unless it has been changed or renamed. The original is left where it was, so a tab that still runs such a version goes on with it, but nothing more is brought over.

### Double clicks

If a click in a dialog, a menu or a notice closes it, the second half of a double click or tap doesn't work whatever was underneath, and nor does a third click. A second half is a press within half a second and 10 pixels, or 30 pixels for a finger or a pen. On the square it becomes a drag once it has moved 8 pixels, or 12 for a finger or a pen. A double click on Duplicate makes one duplicate, but one on Save to a file downloads twice.

## A design's file

**Save to a file** downloads one design, as NAME.umbrellas.json. There, and in a poster's name, NAME has only the first 200 bytes of the design's name, and the browser replaces characters such as "/". **Open a file** adds a design to the shelf and opens it, and never replaces another. A file that isn't a design, or breaks a limit, is refused whole, with the reason.

The file is JSON, in UTF-8:

    {
      "format": "inside-out-umbrellas",
      "version": 1,
      "name": "Moth",
      "umbrellas": [{"rim": {"center": {"x": -200, "y": 0}, "radius": 200}, "hue": 352}],
      "strokes": [{"points": [{"x": 20, "y": -100}, {"x": 20, "y": 100}], "ink": "mint", "width": 3.5}]
    }

Every field is needed, and no other is allowed. Lengths are in the square's units, from its middle, with y pointing down.

| Part | Limits |
|-|-|
| name | 1 to 60 characters, once it's trimmed |
| umbrellas | At most twelve, which may touch but not overlap |
| center, radius | x and y from -20,000 to 20,000, and a radius from 24 to 900 |
| hue | The canopy's color, as a whole number of degrees round the color wheel |
| points | Two or more, each within 100,000 of the middle |
| ink | lamplight, poppy, orchid, rain, mint or pearl |
| width | Over 0, and at most 100 |

## Known limits

- A close-up poster of ink that runs through a point where two rims touch can take minutes.
- The eraser can't take a stroke by a reflection that's under a fifth of a pixel wide, though so faint a thread may still be seen.
- The tools stop at 20,000 units from the middle, each way, so past that the pen draws along that unmarked edge, and the eraser can't reach ink that a file has put there.
- In a crowded design the eraser is slow, with a sweep taking ten seconds or more, and it doesn't go by the budget, so it may take a stroke by a reflection that the budget left undrawn.
- A poster's file doesn't record its print size, so choose the paper, or 300 pixels to the inch, when you print it.
- If two tabs' saves of one design overlap, the older can be stored until the tab that has the later one puts that back, so that tab has to be still open.
- A pen doesn't draw if a hand lands on the square first, and moves the view instead.
- Some keys don't work on other keyboard layouts, such as the letters on a Russian one, or a [ that needs Alt.
- Delete removes the selected umbrella even while the Patterns menu is open.

## What is proved, and what is only tested

A proof covers every input, and a test covers only those that it tries. Anything that isn't called proved here is only tested, mostly by using the page in Chromium and reading back its pixels.

### The lace

These proofs are about the copies that the search finds, and their dashes. They trust the program's formulas for mirrors, its measure of a copy, and its cutting of a stroke at a rim, which the tests compare with reflecting in one mirror at a time. They don't show that anything is drawn, since a search that found no copies would satisfy them. Painting the dashes is only tested, and so is giving the search the right design, budget and depth.

- **No repeated umbrella** (route.stet, source.stet, weaver.stet). It's proved that a copy's list of umbrellas never names one twice in a row, and that the copy is traced through just those mirrors, in that order.
- **Largest first** (queue.stet, weaver.stet, neck.stet). It's checked on every call that no copy turns out over a 64th of a pixel larger than the search allowed for, or else the weaving stops with an error. Given that, it's proved that the copies which are found come largest first, to within a 64th of a pixel. They never overdraw the budget, none comes after it's declared spent, and none of it goes to your own strokes. It's also proved that a step of the search passes over a copy that it knows of only if that's estimated to be out of view or too small, or is beyond the depth or the limit on a chain. That no larger copy is missed is only tested, against a list of every copy of up to seven reflections among three umbrellas or three among twelve, and along chains of up to 20,000 links. So is that the budgets pay for all of every pattern, at 1,200 × 800 pixels and on the largest poster.
- **Depth** (weaver.stet, depth.stet). It's proved that a search finds no copy that's deeper than the depth it's given, and that a step goes to the next depth and stays put at the ends. That every copy within the depth is found, with the same dashes as at All, is only tested.
- **A clean split** (trace.stet, warp.stet). It's proved that no dash is over 48 pixels long, and that each joins the reflections of two points that don't have the center between them. For a deeper copy, the center is the point that its reflections throw to infinity. It's only tested that those points are on the stroke, that both halves follow the true curve to about a quarter of a pixel, and that the canvas's pen is lifted at the split.

### Designs

- **No overlap** (layout.stet, design_file.stet). It's proved that no two umbrellas overlap by more than about a millionth of a unit, and that giving one a new place or size leaves the others alone, and is refused only if it would overlap or be out of bounds. It's also proved that a file's umbrellas stand just as they're listed, or the file is refused. A design that the browser has kept is checked as it's read. Which umbrella a drag moves and to where, the snap, and that good files aren't refused are only tested.
- **Keeping designs** (app.stet, shelf.stet). It's proved that the function for removing a design is only called after a yes to a question. It's also proved that the record which is made for a changed design has exactly its umbrellas and strokes, is ranked above the others, and keeps its name, or if it's new gets one that no other has. It's only tested that the right design is removed, that nothing else removes or overwrites one, and that the record is stored and listed by its rank.
- **Names** (names.stet). It's proved that a typed name is accepted exactly when, once trimmed, it has 1 to 60 characters and differs by more than case from each name that it's checked against. Checking it against the right designs, and choosing the lowest free number, are only tested.
- **The later change stays** (ledger.stet). What's proved is the decision that a tab makes each time it reads a design that it has changed. A change that has had to wait stays to be saved only if the browser holds the version that it was made on, or an older change, and then it isn't given up. Nothing is left to be saved over a design that was found damaged. A change's first try, reading before writing, the times that changes are given, the retrying and all else between tabs are only tested.

The tools, the wearing out of ink, the framing, Undo, double clicks, earlier versions' designs, and getting a design back exactly are all only tested. For a poster, the tests read the pixels of the preview and of saved A4 files, and the dimensions of the largest file. Four things have only been tried by hand: a browser that can't make so large a picture, the shelf's return after a crash, a browser that refuses even a deletion, and one that allows no IndexedDB.

## The code

It's all in site/src.

| For | Read |
|-|-|
| The mirrors | plane, warp, route |
| From a stroke to its copies | stroke, source, depth, queue, weaver, neck, contact, trace, frame |
| The rules for changing a design | design, layout, snap, clearing, gesture, eraser, patterns, shapes |
| Names, the shelf's order, and files | names, shelf, design_file |
| What the browser keeps | store (the shelf), ledger (which change stays), disk (where designs are stored), memos (what's done only once), safekeeping (retrying), earlier (the design from before the shelf), look (Depth, Hide and the weather) |
| The open design | studio, history (Undo), selection, drag (who's drawing), viewport, edits (what buttons and keys do to it), library (opening, renaming and deleting) |
| Painting | brush, lace, scenery, colors, layers (the screen), still (a finished picture), paper, thumbnails |
| Controls and views | app, stage, double_click, marks, rain, panel, hint, keys, sight, help, notices, poster_dialog, shelf_dialog, rename_dialog |

A file's tests are beside it, under the same name. Those that span several files are in files.tests, tabs.tests, refusals.tests, jumps.tests, double_clicks.tests and wear.tests, and all that concern versions from before the shelf are in earlier.tests. The tests share these helpers:

| For | Read |
|-|-|
| Slow and obvious geometry, which is kept apart from the code that it checks | model.tests, census.tests |
| Building designs and scenes | samples.tests |
| Driving the page, and My designs | square.tests, shelving.tests |
| Reading a saved poster | png_file.tests, inflate.tests |

It uses Stet's look, icons, dialog, menus, toasts, tooltips, shortcuts, uploads' file button, extra/undo, extra/gestures and extra/zoomable's buttons. It leaves out extra/zoomable's frame, which enlarges a finished picture that has edges, extra/panes, since the tools gain nothing from a wider panel, and extra/data_table, since the shelf is a list of pictures in a fixed order, with no columns to sort or filter.

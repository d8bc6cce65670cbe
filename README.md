# Inside Out Umbrellas

A few umbrellas stand on a rainy square. Each is a round mirror that swaps its inside and outside, so whatever you draw between them repeats, ever smaller, into lace.

    stet run --watch    # serves it at http://127.0.0.1:8080
    stet test           # the page tests need Chromium
    stet release        # writes the site to site/dist

It's written in Stet, whose pages are experimental. It has been tried only in Chromium.

## Using it

- **Draw** on the pavement with the pen, or drag out a ring. To start a stroke on an umbrella, pin the umbrellas. The eraser removes a stroke if you rub it or one of its reflections.
- **Drag an umbrella** to move it, and its rim to resize it. Rims snap together when they're close, and that's where the chains close up. There can be up to twelve.
- **Scroll or pinch** to zoom into the lace, which is woven afresh for each view.
- **Save a poster** as a PNG, from A4 to 18 × 24 inches at 300 pixels to the inch, by night or by day, with or without the umbrellas.

Patterns has five designs to start from, and the question mark lists the keys. Every change to the design can be undone, for 200 steps. The design stays in your browser between visits, and its history doesn't.

## Its rules

**No copy is reflected in the same umbrella twice in a row.** That's proved of every route, which is the list of umbrellas that a copy is drawn from (route.stet). That a route's formula puts ink where those mirrors would is only tested, against reflecting in one mirror at a time.

**The drawing budget goes to the largest visible copies first.** A copy's size is the longer side of the box round its part that's in view, and the budget counts short straight dashes. It's proved that copies leave the queue from the largest to the smallest, that nothing still queued ranks above one that was drawn, that the budget is never overdrawn, and that once a copy doesn't fit, no smaller one is drawn (queue.stet, weaver.stet). That each copy is ranked by its true size, and that no larger one is missed, is only tested, against a search of every route of up to seven turns.

**A stroke through a center is split cleanly, and throws no stray line.** It's proved that no dash is over 48 pixels long, and that the function which makes dashes never joins two points that have the center between them (trace.stet). For a deeper copy, that's the point which its reflections throw to infinity. That the dashes follow the true curve, to about a quarter of a pixel, and that the canvas's pen is lifted at the split, is only tested.

**Umbrellas may touch, but never overlap.** That's proved of every layout, to within a millionth of a unit, and one that's read from storage is checked. It's also proved that moving or resizing an umbrella leaves the others alone, and is refused only if it would overlap one or be out of bounds (layout.stet). Choosing the place, and so the snap, is only tested.

The gestures, Undo, saving and everything on the screen are only tested, mostly by reading pixels back in Chromium. For a poster, the tests read the preview's pixels and the file's dimensions.

## Where the brief was silent

- **Ink wears out when it's magnified.** An umbrella throws out any ink that's under it, and that may land under another and be thrown out again, without end. At full width those arcs buried the picture. So thrown ink gets thinner as it's stretched, and is gone at the fourth throw, along with that copy's own reflections. Ink that has worn away doesn't count as visible.
- **Your own strokes are always drawn,** and cost none of the budget.
- **The search stops** at copies under 0.15 pixels, and at 300 shrinking reflections.
- **While you drag,** each frame draws what it has time for, largest first. The rest fills in when you stop, which takes a few seconds in a crowded design.

## The code

It's all in site/src.

| For | Read |
|-|-|
| The mirrors | plane, warp, route |
| From a stroke to its copies | stroke, source, queue, weaver, trace, frame |
| Changing a design | design, layout, snap, gesture, eraser, patterns, shapes |
| The page's state | studio, viewport, weather |
| Painting | brush, lace, scenery, colors, layers, poster, paper |
| Controls and views | app, stage, marks, rain, panel, hint, keys, help, poster_dialog |

It uses Stet's look, icons, dialog, menus, toasts, tooltips, shortcuts, extra/undo, extra/gestures and extra/zoomable's buttons. It leaves out extra/zoomable's frame, which enlarges a finished picture that has edges, and extra/panes, since the tools gain nothing from a wider panel.

// The keyboard's commands. The same list runs them and fills the help sheet.
import widgets/shortcuts { Command }
import ./drag
import ./edits
import ./gesture { Kit, Tool }
import ./look
import ./plane { Point }
import ./selection
import ./sight
import ./studio
import ./viewport

// How many pixels one press of a key moves or resizes an umbrella.
const nudge = 10.0

pub type Order =
  | use_tool(Tool)
  | press_or_lift
  | add_umbrella
  | next_umbrella
  | remove_umbrella
  | push(Point)
  | grow(F64)
  | zoom(F64)
  | show_all
  | step_depth(Int)
  | undo
  | redo
  | let_go

pub const commands: List<Command<Order>> = [
  Command { id: :use_tool(:pen), label: "Pen", keys: "p" },
  Command { id: :use_tool(:ring), label: "Ring", keys: "r" },
  Command { id: :use_tool(:eraser), label: "Erase", keys: "e" },
  Command { id: :use_tool(:hand), label: "Pan", keys: "h" },
  Command { id: :press_or_lift, label: "Put the tool down, or lift it", keys: "d" },
  Command { id: :undo, label: "Undo", keys: "mod+z" },
  Command { id: :redo, label: "Redo", keys: "mod+shift+z" },
  Command { id: :zoom(1.5), label: "Zoom in", keys: "plus" },
  Command { id: :zoom(1.0 / 1.5), label: "Zoom out", keys: "-" },
  Command { id: :show_all, label: "Show all", keys: "0" },
  Command { id: :let_go, label: "Drop a drag, or deselect", keys: "escape" },
  Command { id: :step_depth(-1), label: "Less depth (comma)", keys: "," },
  Command { id: :step_depth(1), label: "More depth (full stop)", keys: "." },
  Command { id: :add_umbrella, label: "Add an umbrella", keys: "u" },
  Command { id: :next_umbrella, label: "Select the next umbrella", keys: "n" },
  Command { id: :push(Point { x: -1.0 }), label: "Move it, or pan, left", keys: "left" },
  Command { id: :push(Point { x: 1.0 }), label: "Move it, or pan, right", keys: "right" },
  Command { id: :push(Point { y: -1.0 }), label: "Move it, or pan, up", keys: "up" },
  Command { id: :push(Point { y: 1.0 }), label: "Move it, or pan, down", keys: "down" },
  Command { id: :grow(1.0), label: "Make it larger", keys: "]" },
  Command { id: :grow(-1.0), label: "Make it smaller", keys: "[" },
  Command { id: :remove_umbrella, label: "Remove it", keys: "delete" },
]

// These are other keys that people try for the same things, and they aren't listed.
const synonyms: List<Command<Order>> = [
  Command { id: :zoom(1.5), label: "Zoom in", keys: "=" },
  Command { id: :redo, label: "Redo", keys: "mod+y" },
  Command { id: :remove_umbrella, label: "Remove it", keys: "backspace" },
]

var listener = shortcuts.Listener()

pub fn press(event: KeyEvent) {
  order = @listener.press(event, commands + synonyms) else return
  match order {
    :use_tool(tool) => studio.choose(Kit { ..studio.kit, tool })
    :press_or_lift => if not event.repeat { sight.toggle() }
    :add_umbrella => edits.add_umbrella()
    :next_umbrella => edits.select_next()
    :remove_umbrella => edits.remove_umbrella()
    :push(way) if drag.is_by_keys or selection.umbrella is none => sight.push(way)
    :push(way) => edits.nudge(way * nudge, 0.0)
    :grow(sign) => edits.nudge(Point {}, sign * nudge)
    :zoom(factor) => viewport.zoom(factor)
    :show_all => viewport.show_all()
    :step_depth(steps) => look.choose_depth(look.depth.stepped(steps))
    :undo => edits.undo_step()
    :redo => edits.redo_step()
    :let_go => edits.let_go()
  }
}

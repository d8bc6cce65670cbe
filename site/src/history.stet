// Each design's Undo and Redo.
import extra/undo { History }
import ./design { Design }
import ./shelf { Work }

const most_steps = 200

// The open design's.
var steps = History<Design>.new(max_steps: most_steps)

// The steps of a design that's no longer open, and the design that they lead up to.
data Past { steps: History<Design>, design: Design }
var pasts = Map<Text, Past>()

// The umbrella that the latest change nudged, if it was a nudge.
var nudged: Int? = none

pub live can_undo = @steps.can_undo()
pub live can_redo = @steps.can_redo()

// A run of nudges to one umbrella is one step, or a held key would fill the history.
pub fn record(before: Design, nudges: Int?) {
  if nudges is none or nudges != @nudged { @steps.record(before) }
  @nudged = nudges
}

pub fn end_run_of_nudges() { @nudged = none }

// These two return the design that takes this one's place, if there's a step to take.
pub fn step_back(take design: Design) -> Design? {
  if @steps.undo(edit design) { design } else { none }
}

pub fn step_forward(take design: Design) -> Design? {
  if @steps.redo(edit design) { design } else { none }
}

pub fn clear() { @steps.clear() }

// Sets aside the steps of the design that's being closed, and takes up those of the next.
pub fn switch(closed: Work, next: Work) {
  left = replace(edit @steps, History<Design>.new(max_steps: most_steps))
  if left.can_undo() or left.can_redo() {
    @pasts[closed.id] = Past { steps: left, design: closed.design }
  }

  // Another tab may have changed it since it was last open here.
  if @pasts.swap_remove(next.id) is some(past) and past.design == next.design {
    @steps = past.steps
  }
}

pub fn forget(id: Str) { _ = @pasts.swap_remove(id) }

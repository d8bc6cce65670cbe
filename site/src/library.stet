// What can be done with whole designs.
import page
import ./design { Design }
import ./earlier
import ./names { Name }
import ./patterns { Pattern }
import ./shelf { Work }
import ./store
import ./studio

task open_at_first {
  run while store.is_loaded and not studio.is_ready

  earlier.bring_over()
  store.make_names_unique()
  if store.find(store.last_opened() else "") is some(work) {
    studio.open(work)
  } else if store.is_unavailable and earlier.found is some(design) {
    studio.open(new_work(earlier.name, design))
  } else {
    open_top()
  }
}

fn open_top() {
  if store.works.first() is some(top) { studio.open(top) } else { start_from(:courtyard) }
}

fn new_work(name: Name, design: Design) -> Work { Work { id: page.uuid(), name, design } }

pub fn start_from(pattern: Pattern) { studio.open(new_work(pattern.title(), pattern.design())) }

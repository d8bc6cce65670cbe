// The order and the names of the designs on the shelf. A shelf is a Map of entries by their ids.
import json { Json }
import unicode
import ./design { Design }
import ./layout { Layout }
import ./names { Name, are_alike, free_name }
import ./stroke { Stroke }

// A design with its name. It has an id from the start, whether or not it's on the shelf.
pub data Work { key id: Text, name: Name, design: Design }

// What's stored of a design. The highest rank is at the top. No field has a default, so an entry
// that has lost one is unreadable, and isn't mistaken for an empty design.
pub data Entry is Json { name: Name, rank: Int, layout: Layout, strokes: List<Frozen<Stroke>> }

pub fn Entry.design(self) -> Design { Design { layout: @layout, strokes: @strokes } }

// From the top down. Two tabs may give out one rank at the same moment, and then the ids decide.
pub fn listed(shelf: Map<Text, Entry>) -> List<Work> {
  shelf.keys().sorted_by(id => (shelf[id].rank, id)).reversed().map(id => {
    Work { id, name: shelf[id].name, design: shelf[id].design() }
  })
}

pub fn names_besides(shelf: Map<Text, Entry>, id: Str) -> List<Name> {
  claim every other, entry in shelf { other == id or result.has(entry.name) }

  var names = List<Name>()
  for other, entry in shelf {
    if other != id { names.push(entry.name) }
  }

  names
}

// What to store for a design that has changed, or is joining the shelf.
pub fn entry_for(shelf: Map<Text, Entry>, work: Work) -> Entry {
  claim identical(result.design(), work.design)
  claim every _, other in shelf { result.rank > other.rank }
  claim match shelf.get(work.id) {
    some(before) => result.name == before.name
    none => every _, other in shelf { not are_alike(other.name, result.name) }
  }

  var rank = 0
  for _, other in shelf { rank = max(rank, other.rank + 1) }
  name = shelf.get(work.id)?.name else free_name(work.name, names_besides(shelf, work.id))
  Entry { name, rank, layout: work.design.layout, strokes: work.design.strokes }
}

// Two tabs may give out one name at the same moment. This finds the design that got it later, and
// a free name for that. Every tab finds the same.
pub fn next_renaming(shelf: Map<Text, Entry>) -> (Text, Name)? {
  var seen = Set<Text>()
  for work in reverse listed(shelf) {
    if seen.add(unicode.name_key(work.name)) { continue }
    return (work.id, free_name(work.name, names_besides(shelf, work.id)))
  }

  none
}

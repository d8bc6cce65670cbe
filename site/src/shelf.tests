import ./patterns { Pattern }

fn entry(name: Name, rank: Int) -> Entry { Entry { name, rank, layout: Layout(), strokes: [] } }

fn shelf_of(entries: [Entry]) -> Map<Text, Entry> {
  var shelf = Map<Text, Entry>()
  for i, it in entries { shelf["{i}"] = it }
  shelf
}

fn names_on(shelf: Map<Text, Entry>) -> List<Name> { listed(shelf).map(it => it.name) }

test "a design goes to the top when it joins or changes, and only a newcomer is numbered" {
  var shelf = shelf_of([entry("Moth", 3), entry("Fern", 7), entry("Kelp", 5)])
  expect names_on(shelf) == ["Fern", "Kelp", "Moth"]
  design = Pattern.blank.design()
  shelf["0"] = entry_for(shelf, Work { id: "0", name: "Moth", design })
  expect names_on(shelf) == ["Moth", "Fern", "Kelp"] and listed(shelf)[0].design == design
  shelf["new"] = entry_for(shelf, Work { id: "new", name: "kelp", design })
  expect names_on(shelf) == ["kelp (2)", "Moth", "Fern", "Kelp"]
}

test "of designs that were given one name at once, the later ones are numbered" {
  var shelf = shelf_of([entry("MOTH", 2), entry("Moth", 1), entry("moth", 2), entry("Moth (2)", 9)])
  while next_renaming(shelf) is some((id, name)) { shelf[id].name = name }
  expect names_on(shelf) == ["Moth (2)", "moth (4)", "MOTH (3)", "Moth"]
}

test "an entry that has lost its strokes is unreadable" {
  whole = json.encode(entry("Moth", 1))
  expect json.try_decode<Entry>(whole) is not none
  expect json.try_decode<Entry>(whole.replace("strokes", "strikes")) is none
}

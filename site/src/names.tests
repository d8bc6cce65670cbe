test "a name is trimmed, and has 1 to 60 characters as a reader counts them" {
  expect checked_name("  Moth \u{3000}", []) == "Moth"
  expect checked_name(each("", "   ", "\u{a0}\t"), []) fails NameProblem.blank
  letter = each("a", "雨", "e\u{301}", "👩‍👩‍👧")
  expect checked_name(" {letter.repeat(60)} ", []) == letter.repeat(60)
  expect checked_name(letter.repeat(61), []) fails NameProblem.too_long
}

test "a name is refused if it's another's, whatever its case" {
  others: List<Name> = ["Moth", "Été"]
  expect checked_name(" MOTH", others) fails NameProblem.taken("Moth")
  expect checked_name(each("éTÉ", "E\u{301}te\u{301}"), others) fails NameProblem.taken("Été")
  expect checked_name("Ete", others) == "Ete"
}

test free_name {
  "Moth", []                               => "Moth"
  "Moth (5)", ["Moth"]                     => "Moth (5)"
  "Moth", ["MOTH"]                         => "Moth (2)"
  "Moth", ["Moth", "moth (2)", "Moth (4)"] => "Moth (3)"
  "Moth (2)", ["Moth", "Moth (2)"]         => "Moth (3)"
  "Moth (7)", ["Moth (7)"]                 => "Moth (2)"
  "Moth (2) (2)", ["Moth (2) (2)"]         => "Moth (2) (3)"
  "Moth (red)", ["Moth (red)"]             => "Moth (red) (2)"
  "Moth ()", ["Moth ()"]                   => "Moth () (2)"
  "(2)", ["(2)"]                           => "(2) (2)"
}

test "a long name is shortened to fit its number, and no character is cut in two" {
  letter = each("a", "e\u{301}", "👩‍👩‍👧")
  var names: List<Name> = [letter.repeat(60)]
  for _ in 2..=10 { names.push(free_name(names[0], names)) }
  expect names[1] == "{letter.repeat(56)} (2)" and names[8] == "{letter.repeat(56)} (9)"
  expect names[9] == "{letter.repeat(55)} (10)"
}

test "a name that's shortened to a space doesn't keep it" {
  name: Name = "{"a".repeat(55)} bcde"
  expect free_name(name, [name]) == "{"a".repeat(55)} (2)"
}

test "any name can be duplicated again and again" (text: Text, times: u8) {
  wanted = Name.of(unicode.trim(unicode.first_graphemes(text.repeat(times % 8), 60))) else return
  var names: List<Name> = [wanted]
  for _ in 0..11 {
    name = free_name(names[names.size - 1], names)
    expect checked_name(name, names) == name
    names.push(name)
  }
}

test "a file is named after its design, as far as a file system has room for" {
  expect file_name("雨".repeat(60), ".png") == "{"雨".repeat(60)}.png"
  expect file_name("😀".repeat(60), ".png") == "{"😀".repeat(50)}.png"
}

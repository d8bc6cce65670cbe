// What a design may be called.
import unicode

pub const longest_name = 60

// A character is what a reader sees as one, so a letter's accents don't count.
pub type Name = Text
  where unicode.trim(it) == it and 1 <= unicode.grapheme_count(it) <= longest_name

pub type NameProblem = blank | too_long | taken(by: Text)

pub fn NameProblem.reason(self) -> Text {
  match self {
    :blank => "A name needs at least one character."
    :too_long => "A name can have at most {longest_name} characters."
    :taken(other) => "Another design is already called “{other}”."
  }
}

pub fn are_alike(a: Str, b: Str) -> Bool { unicode.name_key(a) == unicode.name_key(b) }

// The name that someone has typed, unless it breaks a rule. `others` are the other designs' names.
pub fn checked_name(typed: Str, others: [Name]) -> Name {
  spec trimmed = unicode.trim(typed)
  spec is_free = every other in others { not are_alike(other, trimmed) }
  claim succeeds == (is_free and Name.of(trimmed) is not none)
  claim if succeeds { result == trimmed }

  text = unicode.trim(typed)
  name = Name.of(text) else fail if text.is_empty() { NameProblem.blank } else { :too_long }
  if others.first_where(it => are_alike(it, name)) is some(other) { fail NameProblem.taken(other) }
  name
}

// The name that a newcomer gets: its own if that's free, and else the lowest numbered one that is.
pub fn free_name(wanted: Name, others: [Name]) -> Name {
  claim every other in others { not are_alike(other, result) }
  claim if every other in others { not are_alike(other, wanted) } { result == wanted }

  taken = Set.of(others.map(it => unicode.name_key(it)))
  var name = copy wanted, number = 2
  while taken.has(unicode.name_key(name)) {
    name = numbered(wanted, number)
    number += 1
  }

  name
}

// A file's name can have only 255 bytes, and a browser drops a download whose name comes close.
pub fn file_name(name: Name, ending: Str) -> Text { "{name.first_bytes(200)}{ending}" }

fn numbered(name: Name, number: Int) -> Name {
  ending = " ({number})"
  stem = unicode.first_graphemes(without_number(name), longest_name - ending.size)
  "{unicode.trim(stem)}{ending}"
}

fn without_number(name: Str) -> Str {
  (stem, some(rest)) = name.cut_last(' ') else return name
  digits = rest.strip_prefix("(")?.strip_suffix(")") else return name
  if not digits.is_empty() and digits.bytes.all(it => it.is_digit()) { stem } else { name }
}

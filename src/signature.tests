fn is_one_person(a: Str, b: Str) -> Bool { Signature { by: a, at: Moment.epoch() }.is_by(b) }

// The accent is typed as one character in "zo\u{eb}", and as two in "zoe\u{308}".
test is_one_person {
  "cora", "CORA"           => true
  "zo\u{eb}", "Zoe\u{308}" => true
  "zo\u{eb}", "zoe"        => false
  "cora", "coral"          => false
}

// A dot counts unless it's the dot of an i.
test is_one_person {
  "Sila", "S\u{131}la"         => true
  "\u{130}pek", "I\u{307}pek"  => true
  "ipek", "\u{130}\u{307}pek"  => true
  "\u{1ecb}", "\u{130}\u{323}" => true
  "\u{ed}", "\u{ed}\u{307}"    => false
  "\u{17c}ak", "zak"           => false
  "Işık", "Isik"               => false
  "O'Neil", "O\u{2019}Neil"    => false
  "Νίκος", "ΝΙΚΟΣ"             => false
  "cora", "cora.lee"           => false
}

type Base = i | e | z

table Accent | mark: Str {
  plain      | ""
  acute      | "\u{301}"
  dot_above  | "\u{307}"
  diaeresis  | "\u{308}"
  dot_below  | "\u{323}"
  ogonek     | "\u{328}"
}

// A letter as a reader would name it. An i has its dot already.
data Letter { base: Base, accent: Accent }

fn Letter.as_read(self) -> Letter {
  if @base == :i and @accent == :dot_above { Letter { base: :i, accent: :plain } } else { self }
}

fn Letter.spellings(self) -> List<Text> {
  bases: List<Text> = match @base {
    :i => ["i", "I", "\u{130}", "\u{131}"]
    :e => ["e", "E"]
    :z => ["z", "Z"]
  }

  bases.map(base => base + @accent.mark).flat_map(typed => [unicode.nfc(typed), unicode.nfd(typed)])
}

fn every_letter() -> List<Letter> {
  Base.all.flat_map(base => Accent.all.map(accent => Letter { base, accent }))
}

test "names are one person just when their letters are the same, however those are typed" {
  (a, b) = (each(every_letter()), each(every_letter()))
  for (before, after) in [("", ""), ("s", "la"), ("i", "\u{130}")] {
    for one in a.spellings() {
      for other in b.spellings() {
        expect is_one_person("{before}{one}{after}", "{before}{other}{after}")
          == (a.as_read() == b.as_read())
      }
    }
  }
}

test "swapping one i for another never makes another person" (before: Text, after: Text) {
  for letter in ["I", "\u{130}", "\u{131}"] {
    expect is_one_person("{before}i{after}", "{before}{letter}{after}")
  }
}

// Earlier versions kept keys under the name itself, so an id mustn't be another person's name.
test "an account's id names the same person" (name: Text) {
  expect is_one_person(name, account_id(name))
}

// The people who use the ledger, and the mark that they leave on what they do.
import json { Json }
import unicode

// `number` is what sign-in gives the server library as the caller's role.
pub table Role | number: Int {
  colorist     | 1
  supervisor   | 2
}

// The store's rules know a role only by its number, and a job or a public route has 0.
claim every a: Role, b: Role { a.number != 0 and (a == b or a.number != b.number) }

// Whose token made a change, and when. No request can supply either part.
pub data Signature is Json { by: Text, at: Moment }

// Someone who reads the ledger would take "cora" and "Cora" for one person.
pub fn person_key(name: Str) -> Text { with_plain_i(unicode.name_key(name)) }

const dotless_i: Char = '\u{131}'
const dot_above: Char = '\u{307}'

// Turkish pairs i with İ and ı with I, so all four are one letter here. With its case folded, an İ
// is an i and a dot above.
fn with_plain_i(folded: Str) -> Text {
  var key = "", is_on_i = false
  for char in unicode.nfd(folded).chars {
    if is_on_i and char == dot_above { continue }
    plain = if char == dotless_i { 'i' } else { char }
    is_on_i = plain == 'i' or (is_on_i and sorts_before_dot(plain))
    key.push_char(plain)
  }

  unicode.nfc(key)
}

// Whether this is a mark, such as a dot below, that NFD puts between a letter and its dot above.
fn sorts_before_dot(char: Char) -> Bool {
  not unicode.nfd("{dot_above}{char}").starts_with("{dot_above}")
}

// What the server library knows a person by, and keeps their idempotency keys under. It's the
// `tx.user_id` of their changes. The library refuses a few ids, so those get a space in front,
// which no `person_key` has.
pub fn account_id(name: Str) -> Text {
  key = person_key(name)
  is_refused = key.is_empty() or key.starts_with("key:") or key.starts_with("visitor:")
  if is_refused { " {key}" } else { key }
}

pub fn Signature.is_by(self, name: Str) -> Bool {
  claim if @by == name { result }
  claim if unicode.name_key(@by) == unicode.name_key(name) { result }

  person_key(@by) == person_key(name)
}

fn is_one_person(a: Str, b: Str) -> Bool { Signature { by: a, at: Moment.epoch() }.is_by(b) }

// The accent is typed as one character in "zo\u{eb}", and as two in "zoe\u{308}".
test is_one_person {
  "cora", "CORA"           => true
  "zo\u{eb}", "Zoe\u{308}" => true
  "zo\u{eb}", "zoe"        => false
  "cora", "coral"          => false
}

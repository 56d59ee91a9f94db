// These tests break each rule in `State.rules` on purpose. The routes never do, so nothing else
// would notice if a rule were weakened or removed.
import ./shade { ShadeDye }

fn signed(name: Str) -> Signature { Signature { by: name, at: Moment.epoch() } }

// Returns the name of the rule that this edit breaks, or "" if it's allowed. Sue and Sam are
// supervisors, and the others are colorists.
fn broken_by(name: Str, before: State, make_edit: fn(edit State)) -> Text {
  role: Role = if name is "sue" | "sam" { :supervisor } else { :colorist }
  var after = copy before, tx = saved_state.fake_tx(name, Moment.epoch(), role.number)
  make_edit(edit after)
  saved_state.run_rules(before, after, edit tx)
  if tx.broken_rule is some(broken) { "{broken.text()}" } else { "" }
}

// For 100 kg of fabric, that's 1,960 g to 2,040 g of Blue, and a cap of 300 g.
fn navy(revision: Int, approver: Str) -> Shade {
  Shade {
    revision,
    dyes: Map.of_pairs([("Blue", ShadeDye { percent_of_fabric: 2, tolerance_percent: 2 })]),
    cap_percent_of_fabric: 0.3,
    approved: signed(approver),
  }
}

fn with_navy() -> State {
  var state = State {}
  state.shades.insert("NAVY", navy(1, "sue"))
  state
}

test "a shade changes only by a supervisor's next revision" {
  rule = "a shade changes only by a supervisor's next revision"
  before = with_navy()
  expect broken_by("sam", before, state => state.shades.put("NAVY", navy(2, "sam"))) == ""
  expect broken_by("sam", before, state => state.shades.put("NAVY", navy(1, "sam"))) == rule
  expect broken_by("sam", before, state => state.shades.put("NAVY", navy(2, "sue"))) == rule
  expect broken_by("cora", before, state => state.shades.put("NAVY", navy(2, "cora"))) == rule
  expect broken_by("sam", before, state => state.shades.remove("NAVY")) == rule

  misdated = Shade { ..navy(2, "sam"), approved: Signature { by: "sam", at: Moment.epoch() + 1s } }
  expect broken_by("sam", before, state => state.shades.put("NAVY", misdated)) == rule
}

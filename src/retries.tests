// Scenes about writes that are sent again with their Idempotency-Key.
import tasks
import server/scenarios { Reply }
import ./dyehouse {
  add_drafted_lot, decline_top_up, finish_lot, good_recipe, navy, person, propose_top_up, read_lot,
  refusal, relist, repeated_number, revising, sign_top_up, with_released_lot,
}
import ./signature { Role }

test "a retry gets its first reply if that was a success, and is otherwise judged afresh"
    with scenarios {
  with_released_lot(() => {
    dose = `"Blue":100`
    taken = propose_top_up(dose, key: "first")
    expect repeated_number(propose_top_up(dose, key: "second")) == 1

    expect sign_top_up(1).status() == 200
    expect propose_top_up(dose, key: "first").body == taken.body
    retried = propose_top_up(dose, key: "second")
    expect retried.status() == 201 and retried.int_at("number") == 2
  })
}

test "a proposal that's retried with its key isn't refused as a copy of itself" with scenarios {
  with_released_lot(() => {
    expect propose_top_up(`"Blue":100`).int_at("number") == 1
    for _ in 0..2 {
      reply = propose_top_up(`"Red":10`, key: "k")
      expect reply.status() == 201 and reply.int_at("number") == 2
    }
  })
}

test "whatever fails, a proposal that's retried with its key is recorded once" with scenarios {
  with_released_lot(() => {
    _ = simulate(() => propose_top_up(`"Blue":1`, key: "k"))
    expect propose_top_up(`"Blue":1`, key: "k").status() == 201
    expect read_lot().int_at("top_ups.size") == 1
  })
}

test "a decline that's retried with its key gets its first reply" with scenarios {
  with_released_lot(() => {
    _ = propose_top_up(`"Blue":100`)
    replies = [0, 1].map(_ => decline_top_up(1, "cora", key: "k"))
    expect replies.all(reply => reply.status() == 200) and replies[0].body == replies[1].body
  })
}

test "a finish or a cancel that's retried with its key gets its first reply" with scenarios {
  with_released_lot(() => {
    add_drafted_lot("L-2")
    (outcome, code) = each(("failed", "L-1"), ("cancelled", "L-2"))
    replies = [0, 1].map(_ => finish_lot(outcome, "0", code: code, key: "k"))
    expect replies.all(reply => reply.status() == 200) and replies[0].body == replies[1].body
  })
}

// A new top-up's number and proposer, as in "1 by cora".
fn added(reply: Reply) -> Text {
  expect reply.status() == 201
  "{reply.int_at("number")} by {reply.text_at("proposed.by")}"
}

test "a colorist's retry adds no top-up once her name has changed case" with scenarios {
  with_released_lot(() => {
    first = propose_top_up(`"Blue":100`, key: "p")
    expect sign_top_up(1).status() == 200
    relist("cora", :colorist, "Cora")

    repeat = propose_top_up(`"Blue":100`, key: "p")
    expect added(repeat) == "1 by cora" and repeat.body == first.body
    lot = read_lot()
    expect lot.int_at("top_ups.size") == 1 and lot.json_at("topped_up_grams") == "100.000000"

    expect refusal(propose_top_up(`"Blue":50`, key: "p")) == "409 key_reused"
    expect added(propose_top_up(`"Blue":50`, key: "q")) == "2 by Cora"
    expect added(propose_top_up(`"Blue":100`, "colin", key: "p")) == "3 by colin"
  })
}

// One of each kind of write. They're data, and not calls of dyehouse's helpers, so that a scene can
// alter a route. `signature` is where its reply has its signer.
data Write { role: Role, route: Text, body: Text, signature: Text }

fn write(role: Role, route: Str, body: Str, signature: Str) -> Write {
  Write { role, route, body, signature }
}

const writes: List<Write> = [
  write(:supervisor, "PUT /shades/TEAL", navy, "approved"),
  write(:supervisor, "PUT /shades/NAVY", revising(1, navy), "approved"),
  write(:colorist, "POST /lots", `{"code":"L-3","shade":"NAVY","fabric_kg":1}`, "entered"),
  write(:colorist, "PUT /lots/L-2", `{"shade":"NAVY","fabric_kg":1}`, "entered"),
  write(:colorist, "PUT /lots/L-2/recipe", good_recipe, "recipe.drafted"),
  write(:supervisor, "POST /lots/L-2/release", `{"version":2,"shade_revision":1}`, "released"),
  write(
    :supervisor,
    "POST /lots/L-2/finish",
    `{"outcome":"cancelled","topped_up_grams":0}`,
    "finished",
  ),
  write(:colorist, "POST /lots/L-1/top-ups", `{"dyes":{"Red":1}}`, "proposed"),
  write(:supervisor, "POST /lots/L-1/top-ups/1/sign", "", "signed"),
  write(:supervisor, "POST /lots/L-1/top-ups/1/decline", `{"reason":"a slip"}`, "declined"),
  write(
    :supervisor,
    "POST /lots/L-1/finish",
    `{"outcome":"passed","topped_up_grams":0}`,
    "finished",
  ),
]

// Starts with a ledger that would accept any one of those.
fn with_work_to_do(scene: fn()) {
  with_released_lot(() => {
    expect propose_top_up(`"Blue":1`).status() == 201
    add_drafted_lot("L-2")
    scene()
  })
}

fn Write.send(self, key: Str = "k") -> Reply {
  (method, path) = @route.cut(' ')
  person("pat", key).call(method, path else panic("it has one"), @body)
}

fn whole_ledger() -> List<Text> {
  ["/shades", "/lots", "/lots/L-1", "/lots/L-2"].map(path => person("pat").get(path).body)
}

test "every write is done once for one person, whichever way their name is spelled" with scenarios {
  set_time_limit(120s)
  sent = each(writes)
  (then, now) =
    each(("pat", "Pat"), ("PAT", "pat"), ("Zo\u{eb}", "ZOE\u{308}"), ("Strauß", "STRAUSS"))

  with_work_to_do(() => {
    relist("pat", sent.role, then)
    first = sent.send()
    expect first.status() < 300 and first.text_at("{sent.signature}.by") == then
    ledger = whole_ledger()

    relist("pat", sent.role, now)
    repeat = sent.send()
    expect repeat.status() == first.status() and repeat.body == first.body
    expect refusal(Write { ..sent, route: "{sent.route}?again" }.send()) == "409 key_reused"
    expect whole_ledger() == ledger
  })
}

test "no write gets the reply that another person's key has" with scenarios {
  set_time_limit(120s)
  sent = each(writes)
  (then, now) = each(("pat", "pat.lee"), ("zo\u{eb}", "zoe"))
  with_work_to_do(() => {
    relist("pat", sent.role, then)
    expect sent.send().status() < 300

    // It's either done in the new name, or refused just as it is under a new key.
    relist("pat", sent.role, now)
    reply = sent.send()
    if reply.status() < 300 {
      expect reply.text_at("{sent.signature}.by") == now
    } else {
      expect reply.status() == 409 and reply.body == sent.send("new").body
    }
  })
}

// In lower case, the server library would refuse the first two as ids. The third is all space, and
// the last, which is as long as a name can be, grows as its case is folded.
test "odd names sign in, and share their keys too" with scenarios {
  (then, now) = each(
    ("Key:Ann", "KEY:ANN"),
    ("Visitor:Bo", "VISITOR:BO"),
    ("\u{a0}", "\u{2003}"),
    ("\u{149}".repeat(127) + "a", "\u{149}".repeat(127) + "A"),
  )

  with_released_lot(() => {
    relist("pat", :colorist, then)
    expect added(propose_top_up(`"Blue":1`, "pat", key: "k")) == "1 by {then}"
    relist("pat", :colorist, now)
    expect added(propose_top_up(`"Blue":1`, "pat", key: "k")) == "1 by {then}"
  })
}

test "one person with two tokens, who sends a write by both at once, does it once" with scenarios {
  with_released_lot(() => {
    relist("colin", :colorist, "CORA")
    (first, second) = simulate(only: [], () => {
      tasks.all(
        () => propose_top_up(`"Blue":1`, "cora", key: "k"),
        () => propose_top_up(`"Blue":1`, "colin", key: "k"),
      )
    })

    expect first.status() == 201 and second.body == first.body
    expect read_lot().int_at("top_ups.size") == 1
  })
}

test "a supervisor's repeat is refused while they're a colorist, and isn't done again"
    with scenarios {
  sent = each(writes.filter(one => one.role == :supervisor))
  with_work_to_do(() => {
    relist("pat", :supervisor)
    first = sent.send()
    expect first.status() < 300
    ledger = whole_ledger()

    relist("pat", :colorist, each("pat", "Pat"))
    expect refusal(sent.send()) == "409 role_lowered" and whole_ledger() == ledger

    relist("pat", :supervisor)
    expect sent.send().body == first.body
  })
}

test "a colorist's repeat still gets its first reply once she's a supervisor" with scenarios {
  with_released_lot(() => {
    first = propose_top_up(`"Blue":100`, key: "p")
    relist("cora", :supervisor, "Cora")
    expect added(first) == "1 by cora" and propose_top_up(`"Blue":100`, key: "p").body == first.body
  })
}

// The server on files that earlier programs wrote, which only lack the zeros that padded the
// journal.
import server/scenarios
import ./dyehouse {
  cancel_lot, decline_top_up, deeper_navy, list_codes, navy, person, propose_top_up, read_lot,
  refusal, relist, revise_navy, with_server,
}

fn with_data(folder: [(Str, [u8])], autostart: Bool = true, scene: fn()) {
  paths = folder.map(file => "data/{file.0}")
  with_server(List.filled_by(paths.size, at => (paths[at][..], folder[at].1)), autostart, scene)
}

// These are from commit 460e591, before there were declines and finishes.
const before_declines: [(Str, [u8])] = embed "../test/data_before_declines/"

// L-1 has Cora's Blue 100, which Sue signed, and Colin's Red 50, which nobody did.
test "old data opens with each unsigned top-up waiting, and no lot finished" with scenarios {
  with_data(before_declines, () => {
    lot = read_lot()
    expect lot.text_at("status") == "released" and not lot.contains("finished")
    expect lot.text_at("top_ups.0.status") == "signed"
    expect lot.text_at("top_ups.1.status") == "waiting"
    expect lot.json_at("bath_grams") == `{"Blue":2100.000000,"Red":500.000000}`
    expect list_codes("waiting=true") == ["L-1"]

    declined = decline_top_up(2, "colin")
    expect declined.status() == 200 and list_codes("waiting=true").is_empty()
    scenarios.start([])
    expect read_lot().json_at("top_ups.1") == declined.body
  })
}

// These are from commit 3c3d1c8.
const before_cancels: [(Str, [u8])] = embed "../test/data_before_cancels/"

// L-1 is drafted, and L-2 was released and then passed.
test "a lot that was drafted before there were cancels can be cancelled" with scenarios {
  with_data(before_cancels, () => {
    expect list_codes("waiting=true") == ["L-1"]
    lot = cancel_lot()
    expect lot.status() == 200

    if each(false, true) { scenarios.start([]) }
    expect read_lot().body == lot.body and list_codes("waiting=true").is_empty()
    expect list_codes("status=finished") == ["L-1", "L-2"]
    listed = person("sue").get("/lots?status=finished")
    expect listed.text_at("lots.0.outcome") == "cancelled"
    expect listed.text_at("lots.1.outcome") == "passed"
  })
}

// These are from commit 1e35c5f, on 2027-01-06 at 14:38. L-1 was released and passed, L-2 was
// cancelled, and Sam then revised NAVY.
const before_shared_keys: [(Str, [u8])] = embed "../test/data_before_shared_keys/"

// `cora` proposed Blue 100 and `Colin` Blue 50, both with the key p. Sam's revision had the key s.
test "a key from before the upgrade holds only if its name was in lower case" with scenarios {
  with_data(before_shared_keys, autostart: false, () => {
    scenarios.move_clock(scenarios.day * -53)  // to the next morning
    relist("cora", :colorist, "Cora")
    repeat = propose_top_up(`"Blue":100`, key: "p")
    expect repeat.status() == 201 and repeat.int_at("number") == 1

    revised = person("sam", key: "s").put("/shades/NAVY", deeper_navy)
    expect revised.status() == 200 and revised.int_at("revision") == 2

    relist("colin", :colorist, "Colin")
    afresh = propose_top_up(`"Blue":50`, "colin", key: "p")
    expect refusal(afresh) == "409 lot_finished"
  })
}

// What that program showed of L-1 and L-2, a line for each.
const shown_before: [u8] = embed "../test/lots_before_shade_approved.txt"

test "old finished lots show all that they did, and who approved their shade" with scenarios {
  with_data(before_shared_keys, () => {
    approved = `"shade_approved":{"by":"sue","at":"2027-01-06T14:38:32.375Z"},`
    expect revise_navy(navy, 2).int_at("revision") == 3
    lots = ["L-1", "L-2"].map(code => read_lot(code).body)
    expect lots.all(lot => lot.contains(approved))
    expect lots.map(lot => lot.replace(approved, "") + "\n").join("") == shown_before.utf8_lossy()
  })
}

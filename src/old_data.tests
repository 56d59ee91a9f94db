// The server on files that earlier programs wrote, which only lack the zeros that padded the
// journal.
import server/scenarios
import ./dyehouse { cancel_lot, decline_top_up, list_codes, person, read_lot, with_server }

// These are from commit 460e591, before there were declines and finishes.
const journal_0: [u8] = embed "../test/old_data/state.0"
const journal_1: [u8] = embed "../test/old_data/state.1"
const journal_end: [u8] = embed "../test/old_data/state.end"

// L-1 has Cora's Blue 100, which Sue signed, and Colin's Red 50, which nobody did.
test "old data opens with each unsigned top-up waiting, and no lot finished" with scenarios {
  files = [
    ("data/state.0", journal_0),
    ("data/state.1", journal_1),
    ("data/state.end", journal_end),
  ]
  with_server(files, () => {
    lot = read_lot()
    expect lot.text_at("status") == "released" and not lot.contains("finished")
    expect lot.text_at("top_ups.0.status") == "signed"
    expect lot.text_at("top_ups.1.status") == "waiting"
    expect lot.json_at("bath_grams") == `{"Blue":2100.000000,"Red":500.000000}`
    expect list_codes("waiting=true") == ["L-1"]

    declined = decline_top_up(2, "colin")
    expect declined.status() == 200 and list_codes("waiting=true").is_empty()
    scenarios.start([])
    expect read_lot().json_at("top_ups.1") == declined.body
  })
}

// These are from commit 3c3d1c8.
const before_cancels: [(Str, [u8])] = embed "../test/data_before_cancels/"

// L-1 is drafted, and L-2 was released and then passed.
test "a lot that was drafted before there were cancels can be cancelled" with scenarios {
  paths = before_cancels.map(file => "data/{file.0}")
  with_server(List.filled_by(paths.size, at => (paths[at][..], before_cancels[at].1)), () => {
    expect list_codes("waiting=true") == ["L-1"]
    lot = cancel_lot()
    expect lot.status() == 200

    if each(false, true) { scenarios.start([]) }
    expect read_lot().body == lot.body and list_codes("waiting=true").is_empty()
    expect list_codes("status=finished") == ["L-1", "L-2"]
    listed = person("sue").get("/lots?status=finished")
    expect listed.text_at("lots.0.outcome") == "cancelled"
    expect listed.text_at("lots.1.outcome") == "passed"
  })
}

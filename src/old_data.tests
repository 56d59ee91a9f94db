// The server on data from before there were declines and finishes. The program at commit 460e591
// wrote the files in test/old_data, which only lack the zeros that padded the journal.
import server/scenarios
import ./dyehouse { decline_top_up, list_codes, read_lot, with_server }

const journal_0: [u8] = embed "../test/old_data/state.0"
const journal_1: [u8] = embed "../test/old_data/state.1"
const journal_end: [u8] = embed "../test/old_data/state.end"

// L-1 has Cora's Blue 100, which Sue signed, and Colin's Red 50, which nobody did.
test "old data opens with each unsigned top-up waiting, and no lot finished" with scenarios {
  files = [
    ("data/state.0", journal_0),
    ("data/state.1", journal_1),
    ("data/state.end", journal_end),
  ]
  with_server(files, () => {
    lot = read_lot()
    expect lot.text_at("status") == "released" and not lot.contains("finished")
    expect lot.text_at("top_ups.0.status") == "signed"
    expect lot.text_at("top_ups.1.status") == "waiting"
    expect lot.json_at("bath_grams") == `{"Blue":2100.000000,"Red":500.000000}`
    expect list_codes("waiting=true") == ["L-1"]

    declined = decline_top_up(2, "colin")
    expect declined.status() == 200 and list_codes("waiting=true").is_empty()
    scenarios.start([])
    expect read_lot().json_at("top_ups.1") == declined.body
  })
}

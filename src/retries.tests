// Scenes about writes that are sent again with their Idempotency-Key.
import server/scenarios { Reply }
import ./dyehouse { person, read_lot, refusal, sign_top_up, token, with_released_lot }

fn propose_blue(grams: Int, key: Str, colorist: Str = "cora") -> Reply {
  person(colorist)
    .with_header("idempotency-key", key)
    .post("/lots/L-1/top-ups", `{"dyes":{"Blue":` + "{grams}" + `}}`)
}

// A new top-up's number and proposer, as in "1 by cora".
fn added(reply: Reply) -> Text {
  expect reply.status() == 201
  "{reply.int_at("number")} by {reply.text_at("proposed.by")}"
}

test "a colorist's retry adds no top-up once her name has changed case" with scenarios {
  with_released_lot(() => {
    first = propose_blue(100, "p")
    expect sign_top_up(1).status() == 200
    scenarios.start(["COLORIST_TOKENS=Cora:{token("cora")},colin:{token("colin")}"])

    repeat = propose_blue(100, "p")
    expect added(repeat) == "1 by cora" and repeat.body == first.body
    lot = read_lot()
    expect lot.int_at("top_ups.size") == 1 and lot.json_at("topped_up_grams") == "100.000000"

    expect refusal(propose_blue(50, "p")) == "409 key_reused"
    expect added(propose_blue(50, "q")) == "2 by Cora"
    expect added(propose_blue(100, "p", "colin")) == "3 by colin"
  })
}

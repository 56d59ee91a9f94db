import server/scenarios
import ./dyehouse { finish_lot, propose_top_up, refusal, release_lot, with_drafted_lot }

test "refusals that share a code each have their own message" with scenarios {
  with_drafted_lot(() => {
    for (reply, code, message) in [
      (propose_top_up(`"Blue":1`), "not_released", "only a released lot can be topped up"),
      (
        finish_lot("passed", "0"),
        "not_released",
        "only a released lot can be finished as passed or failed",
      ),
      (release_lot(1), "lot_changed", "that isn't the lot's latest version, so read it again"),
      (
        finish_lot("cancelled", "5"),
        "lot_changed",
        "that isn't what the lot's signed top-ups come to, so read it again",
      ),
    ] {
      expect refusal(reply) == "409 {code}" and reply.text_at("message") == message
    }
  })
}

// Scenes in which a respelled name is still one person. retries.tests has those about their keys,
// and signature.tests says which names count as one.
import server/scenarios
import ./dyehouse {
  add_drafted_lot, decline_top_up, propose_top_up, refusal, release_lot, relist, repeated_number,
  sign_top_up, with_released_lot,
}

test "a colorist who is listed under another spelling still can't repeat a proposal"
    with scenarios {
  with_released_lot(() => {
    _ = propose_top_up(`"Blue":100`)
    relist("cora", :colorist, "Cora")
    expect repeated_number(propose_top_up(`"Blue":100`)) == 1
  })
}

test "a colorist who is listed under another spelling still declines her own" with scenarios {
  with_released_lot(() => {
    _ = propose_top_up(`"Blue":100`)
    relist("cora", :colorist, "Cora")
    expect decline_top_up(1, "cora").status() == 200
  })
}

test "someone with a Turkish name is one person in either case" with scenarios {
  (first_name, second_name, third_name) = each(("ipek", "İpek", "İPEK"), ("Işık", "ışık", "IŞIK"))
  with_released_lot(() => {
    relist("cora", :colorist, first_name)
    first = propose_top_up(`"Blue":100`, key: "p")
    expect first.text_at("proposed.by") == first_name
    add_drafted_lot("L-2")

    relist("cora", :colorist, second_name)
    expect propose_top_up(`"Blue":100`, key: "p").body == first.body
    expect refusal(propose_top_up(`"Blue":100`)) == "409 already_proposed"

    relist("cora", :supervisor, third_name)
    expect refusal(sign_top_up(1, "cora")) == "409 own_work"
    expect refusal(release_lot(2, "cora", code: "L-2")) == "409 own_work"
    expect sign_top_up(1, "sam").status() == 200
    expect release_lot(2, "sam", code: "L-2").status() == 200
  })
}

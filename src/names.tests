// Scenes about which names count as one person.
import server/scenarios { Reply }
import ./dyehouse {
  enter_lot, good_recipe, person, promote_cora, propose_top_up, refusal, sign_top_up, token,
  with_released_lot,
}

fn list_cora_as(name: Str) {
  scenarios.start(["COLORIST_TOKENS={name}:{token("cora")},colin:{token("colin")}"])
}

fn release_second_lot(supervisor: Str) -> Reply {
  person(supervisor).post("/lots/L-2/release", `{"version":2,"shade_revision":1}`)
}

test "someone with a Turkish name is one person in either case" with scenarios {
  (first_name, second_name, third_name) = each(("ipek", "İpek", "İPEK"), ("Işık", "ışık", "IŞIK"))
  with_released_lot(() => {
    with_key = person("cora").with_header("idempotency-key", "p")
    (path, dose) = ("/lots/L-1/top-ups", `{"dyes":{"Blue":100}}`)
    list_cora_as(first_name)
    first = with_key.post(path, dose)
    expect first.text_at("proposed.by") == first_name and enter_lot("L-2").status() == 201
    expect person("cora").put("/lots/L-2/recipe", good_recipe).status() == 200

    list_cora_as(second_name)
    expect with_key.post(path, dose).body == first.body
    expect refusal(propose_top_up(`"Blue":100`)) == "409 already_proposed"

    promote_cora(third_name)
    expect refusal(sign_top_up(1, "cora")) == "409 own_work"
    expect refusal(release_second_lot("cora")) == "409 own_work"
    expect sign_top_up(1, "sam").status() == 200 and release_second_lot("sam").status() == 200
  })
}

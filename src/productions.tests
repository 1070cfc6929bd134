import keys
import server/scenarios
import ./scenes { add_person, add_rulebook, add_vendor, admin, enroll, test_keys, with_server }

with scenarios, Keys, keys.KeyChecks = test_keys()

test "everyone can read the rulebooks, and a rate can't be over 100%" {
  with_server(() => {
    _ = add_rulebook()
    listed = add_vendor("sets", :local).client.get("/rulebooks")
    expect listed.int_at("items.0.rules.markup_cap_bps") == 1_000

    too_high = `{"name":"2028","rules":{"markup_cap_bps":10001,"undocumented_allowance_bps":0}}`
    expect admin().post("/rulebooks", too_high).status() == 400
  })
}

test "a production is seen by its producer and the commission" {
  with_server(() => {
    pat = add_person("pat", :producer)
    id = enroll("Harbor Lights", pat)
    for reader in [pat, add_person("ada", :auditor)] {
      expect reader.client.get("/productions").int_at("items.0.id") == id
    }

    expect add_person("rival", :producer).client.get("/productions").int_at("items.size") == 0
  })
}

test "a production needs a producer and a rulebook" {
  with_server(() => {
    (pat, sets, rulebook) =
      (add_person("pat", :producer), add_vendor("sets", :local), add_rulebook())
    for (producer_id, rulebook_id) in [(sets.id, rulebook), (99, rulebook), (pat.id, 99)] {
      body = json.encode(NewProduction { title: "Harbor Lights", producer_id, rulebook_id })
      expect admin().post("/productions", body).status() == 404
    }
  })
}

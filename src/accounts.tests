import keys
import server/scenarios { anonymous }
import ./scenes { add_person, add_vendor, admin, test_keys, with_server }

with scenarios, Keys, keys.KeyChecks = test_keys()

test "staff add accounts, and only a vendor's has a location" {
  with_server(() => {
    producer = `{"name":"Pat","role":"producer"}`
    expect anonymous().post("/accounts", producer).status() == 401
    expect admin().post("/accounts", producer).status() == 201
    expect admin().post("/accounts", `{"name":"Sets","role":"vendor","location":"local"}`).status()
      == 201

    for body in [
      `{"name":"Sets","role":"vendor"}`,
      `{"name":"Pat","role":"producer","location":"local"}`,
      `{"name":" ","role":"auditor"}`,
    ] {
      expect admin().post("/accounts", body).status() == 400
    }
  })
}

test "only staff hand out tokens, and a new token ends the last one" {
  with_server(() => {
    ada = add_person("ada", :auditor)
    expect ada.client.get("/accounts").status() == 200
    expect ada.client.post("/accounts/{ada.id}/token", "").status() == 403
    expect admin().post("/accounts/{ada.id}/token", "").status() == 201
    expect ada.client.get("/accounts").status() == 401
    expect admin().post("/accounts/99/token", "").status() == 404
  })
}

test "a producer sees the vendors and their own account, and the commission sees everyone" {
  with_server(() => {
    (pat, _) = (add_person("pat", :producer), add_person("rival", :producer))
    sets = add_vendor("sets", :local)
    expect pat.client.get("/accounts").json_at("items") == json.encode([
      Account { id: pat.id, name: "pat", role: :producer, location: none },
      Account { id: sets.id, name: "sets", role: :vendor, location: :local },
    ])
    expect add_person("ada", :auditor).client.get("/accounts").int_at("items.size") == 5
  })
}

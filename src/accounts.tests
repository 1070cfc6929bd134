import keys
import server/scenarios { anonymous }
import ./scenes { admin, test_keys, with_server }

with scenarios, Keys, keys.KeyChecks = test_keys()

test "staff add accounts, and only a vendor's has a location" {
  with_server(() => {
    producer = `{"name":"Pat","role":"producer"}`
    expect anonymous().post("/accounts", producer).status() == 401
    expect admin().post("/accounts", producer).status() == 201
    expect admin().post("/accounts", `{"name":"Sets","role":"vendor","location":"local"}`).status()
      == 201

    for body in [
      `{"name":"Sets","role":"vendor"}`,
      `{"name":"Pat","role":"producer","location":"local"}`,
      `{"name":" ","role":"auditor"}`,
    ] {
      expect admin().post("/accounts", body).status() == 400
    }
  })
}

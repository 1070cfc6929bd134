import keys
import server/scenarios
import ./scenes { add_person, add_vendor, admin, enroll, test_keys, with_server }

with scenarios, Keys, keys.KeyChecks = test_keys()

test "a bill is seen by its customer, its vendor and the commission" {
  with_server(() => {
    (pat, sets) = (add_person("pat", :producer), add_vendor("sets", :local))
    id = pat.record_bill(sets, "S-1", 500).int_at("id")
    for reader in [pat, sets, add_person("ada", :auditor)] {
      expect reader.client.get("/bills").int_at("items.0.id") == id
    }

    expect add_vendor("rival", :local).client.get("/bills").int_at("items.size") == 0
  })
}

test "a bill is recorded once, however its number is typed and whoever records it" {
  with_server(() => {
    (pat, rival) = (add_person("pat", :producer), add_person("rival", :producer))
    (sets, props) = (add_vendor("sets", :local), add_vendor("props", :local))
    expect pat.record_bill(sets, "INV-7", 500).status() == 201
    expect pat.record_bill(sets, "inv 7", 900).status() == 409
    expect rival.record_bill(sets, "INV-7", 500).status() == 409
    expect pat.record_bill(props, "INV-7", 500).status() == 201
  })
}

test "a bill isn't recorded again with the hyphen between its digits left out" {
  with_server(() => {
    (pat, sets) = (add_person("pat", :producer), add_vendor("sets", :local))
    expect pat.record_bill(sets, "INV-2027-0042", 500).status() == 201
    expect pat.record_bill(sets, "INV20270042", 500).status() == 409
  })
}

test "a bill is for some money, and goes from a vendor to another business" {
  with_server(() => {
    (pat, sets) = (add_person("pat", :producer), add_vendor("sets", :local))
    for cents in [-1, 0, 100_000_000_001] {
      expect pat.record_bill(sets, "1", cents).status() == 400
    }

    expect pat.record_bill(pat, "1", 500).status() == 404
    expect sets.record_bill(sets, "1", 500).status() == 400
    expect add_person("ada", :auditor).record_bill(sets, "1", 500).status() == 403
  })
}

test "a bill's customer or the staff can remove it, unless it's claimed" {
  with_server(() => {
    (pat, sets) = (add_person("pat", :producer), add_vendor("sets", :local))
    bill = pat.record_bill(sets, "S-1", 500).int_at("id")
    invoice = pat.submit(enroll("film", pat), bill, 1).int_at("id")
    expect pat.client.delete("/bills/{bill}").status() == 409

    _ = pat.client.delete("/portions/{invoice}")
    expect sets.client.delete("/bills/{bill}").status() == 404
    expect pat.client.delete("/bills/{bill}").status() == 204

    corrected = pat.record_bill(sets, "S-1", 5_000).int_at("id")
    expect admin().delete("/bills/{corrected}").status() == 204
  })
}

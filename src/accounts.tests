import keys
import server/scenarios { TestClient, anonymous }
import ./money { Split }
import ./scenes {
  add_person, add_vendor, admin, enroll, harbor_lights, race, staff, test_keys, with_server,
  with_token,
}

with scenarios, Keys, keys.KeyChecks = test_keys()

test "staff add accounts, and only a vendor's has a location" {
  with_server(() => {
    producer = `{"name":"Pat","role":"producer"}`
    expect anonymous().post("/accounts", producer).status() == 401
    expect admin().post("/accounts", producer).status() == 201
    expect admin().post("/accounts", `{"name":"Sets","role":"vendor","location":"local"}`).status()
      == 201

    for body in [
      `{"name":"Sets","role":"vendor"}`,
      `{"name":"Pat","role":"producer","location":"local"}`,
      `{"name":" ","role":"auditor"}`,
    ] {
      expect admin().post("/accounts", body).status() == 400
    }
  })
}

test "only staff hand out tokens, and a new token ends the last one" {
  with_server(() => {
    ada = add_person("ada", :auditor)
    expect ada.client.get("/accounts").status() == 200
    expect ada.client.post("/accounts/{ada.id}/token", "").status() == 403
    expect admin().post("/accounts/{ada.id}/token", "").status() == 201
    expect ada.client.get("/accounts").status() == 401
    expect admin().post("/accounts/99/token", "").status() == 404
  })
}

test "every account has just one token that works, whoever asks for another" {
  with_server(() => {
    sam = add_person("sam", :staff)
    holder = match each(none, some(each(Role.all))) {
      none => staff()
      some(:vendor) => add_vendor("holder", :local)
      some(role) => add_person("holder", role)
    }

    var holders: List<TestClient> = [holder.client]
    for issuer in [sam.client, admin()] {
      reply = issuer.post("/accounts/{holder.id}/token", "")
      if reply.status() == 201 { holders.push(with_token("holder", reply.text_at("token"))) }

      statuses = holders.map(client => client.get("/accounts").status())
      expect statuses == List.filled(holders.size - 1, 401) + [200]
    }

    expect holders.size == if holder.id == 1 { 1 } else { 3 }
  })
}

test "staff can't give themselves a token for the admin's account" {
  with_server(() => {
    expect add_person("sam", :staff).client.post("/accounts/1/token", "").status() == 409
  })
}

test "a producer sees the vendors and their own account, and the commission sees everyone" {
  with_server(() => {
    (pat, _) = (add_person("pat", :producer), add_person("rival", :producer))
    sets = add_vendor("sets", :local)
    expect pat.client.get("/accounts").json_at("items") == json.encode([
      Account { id: pat.id, name: "pat", role: :producer, location: none },
      Account { id: sets.id, name: "sets", role: :vendor, location: :local },
    ])
    expect add_person("ada", :auditor).client.get("/accounts").int_at("items.size") == 5
  })
}

test "staff correct a vendor's location, in every production that isn't certified" {
  with_server(() => {
    film = harbor_lights()
    sequel = enroll("sequel", film.producer)
    _ = film.sets.state(film.producer.invoice_from(film.sets, sequel, 800), own_work: 800)
    _ = film.auditor.certify(film.id, 4_700)

    expect film.sets.correct_location(film.sets, :outside).status() == 403
    expect staff().correct_location(film.sets, :outside).status() == 204
    expect film.producer.total_of(sequel) == Split { excluded: 800 }
    expect film.producer.total_of(film.id).qualifying == 4_700
    expect staff().correct_location(film.producer, :outside).status() == 404
  })
}

test "an invoice that races a corrected location doesn't keep the old location" {
  set_time_limit(120s)
  with_server(() => {
    (pat, sets) = (add_person("pat", :producer), add_vendor("sets", :local))
    (film, bill) = (enroll("film", pat), pat.record_bill(sets, "S-1", 800).int_at("id"))
    (invoice, _) =
      race(() => pat.submit(film, bill, 800), () => staff().correct_location(sets, :outside))

    _ = sets.state(invoice.int_at("id"), own_work: 800)
    expect pat.total_of(film) == Split { excluded: 800 }
  })
}

import keys
import random
import server/scenarios
import ./scenes { add_person, add_vendor, enroll, race_statuses, staff, test_keys, with_server }

with scenarios, Keys, keys.KeyChecks = test_keys()

test "a bill is seen by its customer, its vendor and the commission" {
  with_server(() => {
    (pat, sets) = (add_person("pat", :producer), add_vendor("sets", :local))
    id = pat.record_bill(sets, "S-1", 500).int_at("id")
    for reader in [pat, sets, add_person("ada", :auditor)] {
      expect reader.client.get("/bills").int_at("items.0.id") == id
    }

    expect add_vendor("rival", :local).client.get("/bills").int_at("items.size") == 0
  })
}

test "a bill is recorded once, however its number is typed and whoever records it" {
  with_server(() => {
    (pat, rival) = (add_person("pat", :producer), add_person("rival", :producer))
    (sets, props) = (add_vendor("sets", :local), add_vendor("props", :local))
    expect pat.record_bill(sets, "INV-7", 500).status() == 201
    expect pat.record_bill(sets, "inv 7", 900).status() == 409
    expect rival.record_bill(sets, "INV-7", 500).status() == 409
    expect pat.record_bill(props, "INV-7", 500).status() == 201
  })
}

test "a bill isn't recorded again with the hyphen between its digits left out" {
  with_server(() => {
    (pat, sets) = (add_person("pat", :producer), add_vendor("sets", :local))
    expect pat.record_bill(sets, "INV-2027-0042", 500).status() == 201
    expect pat.record_bill(sets, "INV20270042", 500).status() == 409
  })
}

test "a bill isn't recorded again with zeros before its digits, or without them" {
  with_server(() => {
    (pat, sets) = (add_person("pat", :producer), add_vendor("sets", :local))
    for (number, status) in [
      ("INV-7", 201),
      ("INV-007", 409),
      ("INV-70", 201),
      ("A0", 201),
      ("A000", 409),
      ("A", 201),
      ("INV-2027-0042", 201),
      ("INV-2027-42", 409),
      ("INV20270042", 409),
      ("INV202742", 201),
    ] {
      expect (number, pat.record_bill(sets, number, 500).status()) == (number, status)
    }
  })
}

test "a number with another vowel sign is another bill" {
  with_server(() => {
    (pat, sets) = (add_person("pat", :producer), add_vendor("sets", :local))
    expect pat.record_bill(sets, "कि1", 500).status() == 201
    expect pat.record_bill(sets, "की1", 500).status() == 201
    expect pat.record_bill(sets, "कि-1", 500).status() == 409
  })
}

test "a bill isn't recorded again in Turkish capitals, and accents still count" {
  with_server(() => {
    (pat, sets) = (add_person("pat", :producer), add_vendor("sets", :local))
    for (number, status) in [
      ("Yapı-7", 201),
      ("YAPI-7", 409),
      ("YAPİ-7", 409),
      ("yapi 07", 409),
      ("ışık-7", 201),
      ("IŞIK-7", 409),
      ("ISIK-7", 201),
      ("Τιμολόγιο 7", 201),
      ("ΤΙΜΟΛΟΓΙΟ 7", 201),
    ] {
      expect (number, pat.record_bill(sets, number, 500).status()) == (number, status)
    }

    third = pat.client.get("/bills").int_at("items.2.id")
    expect pat.correct_bill(third, "YAPI-7", 500).status() == 409
  })
}

test "a number with another numeral is another bill, though that isn't a decimal digit" {
  with_server(() => {
    (pat, sets) = (add_person("pat", :producer), add_vendor("sets", :local))
    for number in [
      "第一号", "第一〇号", "第一〇〇号", "第〇一号", "〇", "A", "A❶", "A❷", "ሀ፩", "ሀ፪", "A①",
    ] {
      expect (number, pat.record_bill(sets, number, 500).status()) == (number, 201)
    }

    for number in ["第 一〇 号", "a-❶", "A1"] {
      expect (number, pat.record_bill(sets, number, 500).status()) == (number, 409)
    }

    first = pat.client.get("/bills").int_at("items.0.id")
    expect pat.correct_bill(first, "A❸", 500).status() == 204
    expect pat.correct_bill(first, "a ❷", 500).status() == 409
  })
}

// What may stand between two characters of a number.
table Separator | text: Str {
  nothing       | ""
  hyphen        | "-"
  space         | " "
  comma         | ","
  slash         | " / "
}

// One way to type the number AB1234.
data Typing { is_lower_case: Bool, in_letters: [Separator; 2], in_digits: [Separator; 3] }

fn Typing.number(self) -> Text {
  var number = "A{@in_letters[0].text}B{@in_letters[1].text}1"
  for at, separator in @in_digits { number.add("{separator.text}{at + 2}") }
  if @is_lower_case { number.lower_ascii() } else { number }
}

fn Typing.breaks(self) -> List<Bool> { @in_digits.map(separator => separator != :nothing) }

// As with 1-23 and 12-3. Any other difference is only in the typing.
fn Typing.moves_a_break_of(self, other: Typing) -> Bool {
  @breaks() != other.breaks() and @breaks().count(it => it) == other.breaks().count(it => it)
}

test "two ways to type a number are two bills only if a break between digits has moved" (
  typings: [Typing; 4],
) {
  with_server(() => {
    (pat, rival) = (add_person("pat", :producer), add_person("rival", :producer))
    sets = add_vendor("sets", :local)
    var recorded = List<Typing>()
    for at, typing in typings {
      is_new = recorded.all(earlier => typing.moves_a_break_of(earlier))
      customer = if at % 2 == 0 { pat } else { rival }
      reply = customer.record_bill(sets, typing.number(), 500)
      expect reply.status() == if is_new { 201 } else { 409 }
      if is_new { recorded.push(typing) }
    }
  })
}

data Run { zeros: Size, value: Int }

fn Run.digits(self) -> Text { "0".repeat(@zeros) + "{@value}" }

// A number such as N-001-10, in Latin or Devanagari digits.
data Padded { is_devanagari: Bool, runs: List<Run> }

fn Padded.number(self) -> Text {
  number = "N-" + @runs.map(run => run.digits()).join("-")
  if @is_devanagari { number.replace("0", "०").replace("1", "१") } else { number }
}

fn Padded.is_same_bill_as(self, other: Padded) -> Bool {
  has_same_values = @runs.map(run => run.value) == other.runs.map(run => run.value)
  only_adds_a_break =
    @runs.size != other.runs.size and @number().replace("-", "") == other.number().replace("-", "")
  @is_devanagari == other.is_devanagari and (has_same_values or only_adds_a_break)
}

fn Padded.draw(edit rng: random.Rng) -> Padded {
  runs = List.filled_by(1 + rng.below(2), _ => Run {
    zeros: rng.below(3),
    value: [0, 1, 10][rng.below(3)],
  })

  Padded { is_devanagari: rng.below(2) == 0, runs }
}

test "leading zeros never make another bill, and other zeros and scripts do" (seed: u32) {
  var rng = random.new(seed)
  numbers = List.filled_by(40, _ => Padded.draw(edit rng))
  with_server(() => {
    (pat, sets) = (add_person("pat", :producer), add_vendor("sets", :local))
    var recorded = List<Padded>()
    for padded in numbers {
      is_new = not recorded.any(earlier => padded.is_same_bill_as(earlier))
      expect pat.record_bill(sets, padded.number(), 500).status() == if is_new { 201 } else { 409 }
      if is_new { recorded.push(padded) }
    }
  })
}

test "when two ways to type a number race, only one is recorded" {
  other_way = each("1-234", "1234", "01-0234")
  with_server(() => {
    (pat, sets) = (add_person("pat", :producer), add_vendor("sets", :local))
    statuses = race_statuses(
      () => pat.record_bill(sets, "1-234", 500),
      () => pat.record_bill(sets, other_way, 500),
    )

    expect statuses.sorted() == [201, 409]
  })
}

test "a bill is for some money, and goes from a vendor to another business" {
  with_server(() => {
    (pat, sets) = (add_person("pat", :producer), add_vendor("sets", :local))
    for cents in [-1, 0, 100_000_000_001] {
      expect pat.record_bill(sets, "1", cents).status() == 400
    }

    expect pat.record_bill(pat, "1", 500).status() == 404
    expect sets.record_bill(sets, "1", 500).status() == 400
    expect add_person("ada", :auditor).record_bill(sets, "1", 500).status() == 403
  })
}

test "a bill's customer or the staff can remove it, unless it's claimed" {
  with_server(() => {
    (pat, sets) = (add_person("pat", :producer), add_vendor("sets", :local))
    bill = pat.record_bill(sets, "S-1", 500).int_at("id")
    invoice = pat.submit(enroll("film", pat), bill, 1).int_at("id")
    expect pat.remove_bill(bill).status() == 409

    _ = pat.withdraw(invoice)
    expect sets.remove_bill(bill).status() == 404
    expect pat.remove_bill(bill).status() == 204

    corrected = pat.record_bill(sets, "S-1", 5_000).int_at("id")
    expect staff().remove_bill(corrected).status() == 204
  })
}

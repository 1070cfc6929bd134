// Works out what a production's claim comes to, from its portions as they are now.
import error
import json { Json }
import sql { Row, Rows }
import server/db { Tx }
import server/http
import server/row
import server/verbs { Verbs }
import ./access { User }
import ./money { Cents, Split }
import ./productions { Production }
import ./rulebooks { Rulebook }
import ./rules { Ruling }
import ./spend { Cap, Finding, Portion }

// For a route that follows a whole production, which may have 100,000 portions.
pub const options = http.Options { cpu: 2s }

pub fn add_routes(edit router: http.Router<Text>) {
  router.with(options, group => group.query("GET /productions/:id/total", show_total))
}

// What a production's portions are judged by.
pub data Terms { production: Production, rulebook: Rulebook, cap: Cap }

pub data Followed { terms: Terms, findings: List<Finding> }

data Enrolled is Row { production: Production, certified_with_shared_cap: Bool }

fn Enrolled.cap(self) -> Cap {
  if @production.certified_at is none or @certified_with_shared_cap { :shared } else { :per_level }
}

pub fn terms_of(user: User, edit tx: Tx, id: Int) -> Terms {
  enrolled = error.found(tx.find<Enrolled>(access.visible_productions(user), id))
  rulebook = row.required(tx.find<Rulebook>(access.rulebooks(), enrolled.production.rulebook_id))
  Terms { production: enrolled.production, rulebook, cap: enrolled.cap() }
}

pub fn Terms.follow(self, newest_first: [Portion], standing: spend.Rulings) -> List<Finding> {
  spend.follow(@rulebook.rules, @cap, newest_first, standing)
}

// What a `Portion` is read from.
pub const portion_columns: Sql = "id, parent_id, cents, location, own_work_cents, markup_cents"

// A limit always has an amount, and a strike never does.
data StandingRuling is Row { portion_id: Int, own_work_cents: Cents? }

fn StandingRuling.ruling(self) -> Ruling {
  if @own_work_cents is some(cents) { :limit(cents) } else { :strike }
}

// Reads some standing rulings, as the calculation takes them.
pub fn read_rulings(edit tx: Tx, standing: Rows<access.Rulings>) -> spend.Rulings {
  rows = tx.all<StandingRuling>("select portion_id, own_work_cents from {standing}")
  Map.of(rows, each => (each.portion_id, each.ruling()))
}

pub fn follow_production(user: User, edit tx: Tx, id: Int) -> Followed {
  claim if succeeds { spend.is_one_per_portion(result.findings) }

  terms = terms_of(user, edit tx, id)
  portions = tx.all<Portion>(
    "select {portion_columns} from {access.portions_to_follow(user, id)} order by id desc"
  )
  standing = read_rulings(edit tx, access.rulings_to_follow(user, id))
  Followed { findings: terms.follow(portions, standing), terms }
}

pub data Total is Json { claimed_cents: Int, disallowed_cents: Int, split: Split }

pub fn Followed.total(self) -> Total {
  split = spend.total_of(@findings)
  disallowed_cents = spend.disallowed_in(@terms.rulebook.rules, @terms.cap, @findings)
  Total { claimed_cents: split.total(), disallowed_cents, split }
}

fn show_total(user: User, edit tx: Tx, id: Int) -> Total {
  follow_production(user, edit tx, id).total()
}

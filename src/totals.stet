// Works out what a production's claim comes to, from its portions as they are now.
import error
import json { Json }
import server/db { Tx }
import server/http
import server/row
import server/verbs { Verbs }
import ./access { User }
import ./money { Split }
import ./productions { Production }
import ./rulebooks { Rulebook }
import ./spend { Finding, Portion }

// For a route that follows a whole production, which may have 100,000 portions.
pub const options = http.Options { cpu: 2s }

pub fn add_routes(edit router: http.Router<Text>) {
  router.with(options, group => group.query("GET /productions/:id/total", show_total))
}

pub data Followed { production: Production, rulebook: Rulebook, findings: List<Finding> }

pub fn follow_production(user: User, edit tx: Tx, id: Int) -> Followed {
  claim if succeeds { spend.is_one_per_portion(result.findings) }

  production = error.found(tx.find<Production>(access.visible_productions(user), id))
  rulebook = row.required(tx.find<Rulebook>(access.rulebooks(), production.rulebook_id))
  portions = tx.all<Portion>("""
    select id, parent_id, cents, location, own_work_cents, markup_cents
    from {access.portions_to_follow(user, id)} order by id desc
    """)

  Followed { production, findings: spend.follow(rulebook.rules, portions), rulebook }
}

pub data Total is Json { claimed_cents: Int, split: Split }

pub fn Followed.total(self) -> Total {
  split = spend.total_of(@findings)
  Total { claimed_cents: split.total(), split }
}

fn show_total(user: User, edit tx: Tx, id: Int) -> Total {
  follow_production(user, edit tx, id).total()
}

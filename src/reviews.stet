// An auditor holds a production for review, so that no business changes its paperwork meanwhile.
// The database refuses new portions by itself. It has to let staff update and delete them, so
// statements and withdrawals are checked here. So are corrections of bills, since a rule that read
// their portions would slow down every write of a portion.
import error
import json { Json }
import sql { Everyone, Row, Writable }
import server/db { Tx }
import server/http
import server/verbs { Verbs }
import ./access { Auditor, Portions, User }
import ./productions { Production }

pub fn add_routes(edit router: http.Router<Text>) {
  router.change("PUT /productions/:id/review", set_review)
}

data Review is Json { under_review: Bool }

fn set_review(auditor: Auditor, edit tx: Tx, id: Int, review: Review) {
  productions = access.productions_to_audit(auditor)
  if error.found(tx.find<Production>(productions, id)).certified_at is not none {
    fail error.conflict("That production is certified, so it can't change.")
  }

  tx.must_change("update {productions} set under_review = {review.under_review} where id = {id}")
}

// Refuses a change to one of these portions if it's under review. The lock makes a review wait for
// a change that has already passed this check. It isn't a shared one, or a stream of overlapping
// requests could keep the review waiting forever.
pub fn require_none(edit tx: Tx, portions: Writable<Portions, Everyone>, id: Int) {
  production = access.production_to_lock(portions, id)
  if error.found(tx.one<Bool>("select under_review from {production} for no key update")) {
    fail error.conflict("That production is under review, so you can't change it.")
  }
}

data Claimant is Row { is_certified: Bool, under_review: Bool }

// A bill is paperwork of each production that claims some of it. So this refuses a change to it if
// any of those is certified or under review, and locks them for the same reason as above.
pub fn require_bill_is_open(user: User, edit tx: Tx, bill_id: Int) {
  claimants = tx.all<Claimant>("""
    select certified_at is not null as is_certified, under_review
    from {access.claimants_to_lock(user, bill_id)} order by id for no key update
    """)

  if claimants.any(each => each.is_certified) {
    fail error.conflict("That bill is in a certified production, so it can't change.")
  }

  if claimants.any(each => each.under_review) {
    fail error.conflict("That bill is in a production under review, so you can't change it.")
  }
}

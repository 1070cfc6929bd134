// An auditor holds a production for review, so that no business changes its paperwork meanwhile.
// The database refuses invoices, costs and statements, by the rules in database.stet.
import error
import json { Json }
import server/db { Tx }
import server/http { MaybeStaff }
import server/verbs { Verbs }
import ./access { Auditor }
import ./productions { Production }

pub fn add_routes(edit router: http.Router<Text>) {
  router.change("PUT /productions/:id/review", set_review)
}

data Review is Json { under_review: Bool }

fn set_review(auditor: Auditor, edit tx: Tx, id: Int, review: Review) {
  productions = access.productions_to_audit(auditor)
  if error.found(tx.find<Production>(productions, id)).certified_at is not none {
    fail error.conflict("That production is certified, so it can't change.")
  }

  tx.must_change("update {productions} set under_review = {review.under_review} where id = {id}")
}

// The database can't refuse a withdrawal itself, since staff may still make one. The lock makes a
// review wait for a withdrawal that has already passed this check.
pub fn check_withdrawal(user: MaybeStaff<Text>, edit tx: Tx, portion_id: Int) {
  if user.staff is not none { return }

  production = access.production_to_lock(user, portion_id)
  if error.found(tx.one<Bool>("select under_review from {production} for no key update")) {
    fail error.conflict("That production is under review, so only staff can withdraw from it.")
  }
}

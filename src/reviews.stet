// An auditor holds a production for review, so that no business changes its paperwork meanwhile.
// The database refuses some of those changes, and locks.stet refuses the rest.
import error
import json { Json }
import server/db { Tx }
import server/http
import server/verbs { Verbs }
import ./access { Auditor }
import ./productions { Production }
import ./refusals

pub fn add_routes(edit router: http.Router<Text>) {
  router.change("PUT /productions/:id/review", set_review)
}

data Review is Json { under_review: Bool }

fn set_review(auditor: Auditor, edit tx: Tx, id: Int, review: Review) {
  productions = access.productions_to_audit(auditor)
  if error.found(tx.find<Production>(productions, id)).certified_at is not none {
    fail error.conflict("{refusals.certified}")
  }

  tx.must_change("update {productions} set under_review = {review.under_review} where id = {id}")
}

// An auditor certifies a production's qualifying total, and the commission repays on that. From
// then on the database refuses any change to its portions. Otherwise one that had been repaid could
// be withdrawn, and its bill claimed again elsewhere.
import error
import json { Json }
import server/db { Tx }
import server/http
import server/verbs { Verbs }
import ./access { Auditor }
import ./totals

pub fn add_routes(edit router: http.Router<Text>) {
  router.with(totals.options, group => group.change("POST /productions/:id/certify", certify))
}

// The auditor sends the total that they reviewed, since vendors can change it until this commits.
data Reviewed is Json { qualifying_cents: Int }

fn certify(auditor: Auditor, edit tx: Tx, id: Int, reviewed: Reviewed) {
  followed = totals.follow_production(auditor.user, edit tx, id)
  if followed.production.certified_at is not none {
    fail error.conflict("That production is already certified.")
  }

  qualifying = followed.total().split.qualifying
  if qualifying != reviewed.qualifying_cents {
    fail error.conflict("The qualifying total is now {qualifying} cents.")
  }

  tx.must_change("""
    update {access.productions_to_certify(auditor)}
    set certified_cents = {qualifying}, certified_by = {auditor.user.id}, certified_at = now(),
      certified_with_shared_cap = true
    where id = {id}
    """)
}

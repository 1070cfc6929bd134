// An auditor certifies a production's qualifying total, and the commission repays on that. From
// then on the database refuses any change to its portions. Otherwise one that had been repaid could
// be withdrawn, and its bill claimed again elsewhere.
import error
import json { Json }
import server/db { Tx }
import server/http
import server/row
import server/verbs { Verbs }
import ./access { Auditor }
import ./totals

pub fn add_routes(edit router: http.Router<Text>) {
  router.with(totals.options, group => group.change("POST /productions/:id/certify", certify))
}

// Stands for a production's paperwork and standing rulings as they are now. A portion's row has its
// statement and its vendor's location, and its bill's id stands for what that bill first said. So
// this is a hash of those rows, with every column, then of what each standing ruling says, and then
// of each of those bills that now says something else.
pub fn revision_of(auditor: Auditor, edit tx: Tx, production_id: Int) -> Text {
  row.required(tx.one<Text>("""
    select encode(sha256(int8send({production_id})
      || (select coalesce(string_agg(sha256(convert_to(portion::text, 'UTF8')), '' order by id), '')
        from {access.visible_portions(auditor.user)} where production_id = {production_id})
      || (select coalesce(string_agg(
          sha256(convert_to((portion_id, kind, own_work_cents, reason)::text, 'UTF8')),
          '' order by portion_id), '')
        from {access.visible_standing_rulings(auditor.user)} where production_id = {production_id})
      || (select coalesce(string_agg(
          sha256(convert_to(('bill', id, number, description, cents)::text, 'UTF8')),
          '' order by id), '')
        from {access.visible_bills(auditor.user)}
        where first_details <> (number, description, cents)::text and id = any(array(
          select bill_id from {access.visible_portions(auditor.user)}
          where production_id = {production_id})))
      ), 'hex')
    """))
}

// These come from the report that the auditor reviewed, since vendors can change the paperwork
// until this commits.
data Reviewed is Json { qualifying_cents: Int, revision: Text }

fn certify(auditor: Auditor, edit tx: Tx, id: Int, reviewed: Reviewed) {
  followed = totals.follow_production(auditor.user, edit tx, id)
  if followed.terms.production.certified_at is not none {
    fail error.conflict("That production is already certified.")
  }

  qualifying = followed.total().split.qualifying
  if qualifying != reviewed.qualifying_cents {
    fail error.conflict("The qualifying total is now {qualifying} cents.")
  }

  if revision_of(auditor, edit tx, id) != reviewed.revision {
    fail error.conflict("The paperwork and rulings aren't what that report was made from.")
  }

  tx.must_change("""
    update {access.productions_to_audit(auditor)}
    set certified_cents = {qualifying}, certified_by = {auditor.user.id}, certified_at = now(),
      certified_with_shared_cap = true, under_review = false
    where id = {id}
    """)
}

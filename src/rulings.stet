// An auditor rules on a portion's spending. Every ruling is kept, and a portion's latest is
// the one that stands, unless that's a lift.
import error
import json { Json }
import sql { Row, Rows }
import server/db { Page, Tx }
import server/http { Created }
import server/row
import server/verbs { Verbs }
import ./access { Auditor, User }
import ./api { Added, Name, Paging, RowId }
import ./money { Cents }

pub fn add_routes(edit router: http.Router<Text>) {
  router.query("GET /productions/:id/rulings", list_rulings)
  router.change("POST /portions/:id/rulings", add_ruling)
}

pub type Kind = limit | strike | lift
pub Kind is Json
pub Kind is Row

// A standing ruling, as it's shown beside its portion.
pub data Standing is Json { kind: Kind, own_work_cents: Int?, reason: Text }
pub data OnPortion is Row { portion_id: Int, ruling: json.AsText<Standing> }

pub fn standing(user: User) -> Rows<OnPortion> {
  """
    select portion_id,
      jsonb_build_object('kind', kind, 'own_work_cents', own_work_cents, 'reason', reason) as ruling
    from {access.visible_standing_rulings(user)}
    """
}

data Entry is Json, Row {
  id: Int,
  portion_id: Int,
  vendor_id: Int,
  bill_number: Text,
  kind: Kind,
  own_work_cents: Int?,
  reason: Text,
  auditor_id: Int,
  at: Moment,
}

fn list_rulings(auditor: Auditor, edit tx: Tx, id: Int, paging: Paging) -> Page<Entry> {
  production = error.found(tx.find<RowId>(access.visible_productions(auditor.user), id))
  entries = access.all_rulings(auditor).where("production_id = {production.id}")
  tx.page<Entry>(entries, "id", paging.page())
}

data Limit { own_work_cents: Cents, reason: Name }
data Reason { reason: Name }
type NewRuling = limit(Limit) | strike(Reason) | lift(Reason)
NewRuling is Json { tag = :member("kind") }

data Ruled is Row { production_id: Int, vendor_id: Int, bill_number: Text, cents: Int }

// The database refuses a ruling in a certified production, and a lift with nothing to lift.
fn add_ruling(auditor: Auditor, edit tx: Tx, id: Int, new: NewRuling) -> Created<Added> {
  portion = error.found(tx.one<Ruled>("""
    select production_id, portion.vendor_id, bill.number as bill_number, portion.cents
    from {access.visible_portions(auditor.user)}
      join {access.visible_bills(auditor.user)} on bill.id = portion.bill_id
    where portion.id = {id}
    """))

  (kind, reason) = match new {
    :limit(given) => (Kind.limit, given.reason)
    :strike(given) => (Kind.strike, given.reason)
    :lift(given) => (Kind.lift, given.reason)
  }

  limit: Int? = if new is :limit(given) { given.own_work_cents } else { none }
  if limit is some(cents) and cents > portion.cents {
    fail error.bad_request("A limit can't be more than the portion's amount.")
  }

  rulings = access.all_rulings(auditor)
  tx.execute("update {rulings} set stands_on = null where stands_on = {id}")
  stands_on: Int? = if kind == :lift { none } else { id }
  Created(row.required(tx.execute_one<Added>("""
    insert into {rulings} (production_id, portion_id, stands_on, vendor_id, bill_number,
      kind, own_work_cents, reason, auditor_id)
    values ({portion.production_id}, {id}, {stands_on}, {portion.vendor_id}, {portion.bill_number},
      {kind}, {limit}, {reason}, {auditor.user.id})
    returning id
    """)))
}

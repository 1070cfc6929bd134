// A job is a portion as its vendor sees it: money that it was paid, and has to account for. The
// vendor's statement says how much was its own work and how much was markup. Its customer never
// sees that.
import json { Json }
import sql { Row, Rows }
import server/db { Page, Tx }
import server/http
import server/verbs { Verbs }
import ./access { User }
import ./api { Name, Paging }
import ./locks
import ./money { Cents }
import ./rulings { Standing }

pub fn add_routes(edit router: http.Router<Text>) {
  router.read("GET /jobs", list_jobs)
  router.change("PUT /portions/:id/statement", file_statement)
}

data Listed is Json, Row {
  portion_id: Int,
  bill_id: Int,
  customer_id: Int,
  cents: Int,
  own_work_cents: Int,
  markup_cents: Int,
  passed_on_cents: Int,
  unexplained_cents: Int,
  evidence: Text?,
  ruling: json.AsText<Standing>?,
}

fn list_jobs(user: User, paging: Paging) -> Page<Listed> {
  jobs: Rows<Listed> = """
    select id as portion_id, bill_id, customer_id, cents, own_work_cents, markup_cents, evidence,
      passed_on_cents, cents - own_work_cents - markup_cents - passed_on_cents as unexplained_cents,
      (select ruling from {rulings.standing(user)} standing where portion_id = job.id) as ruling
    from {access.own_jobs(user)} job, lateral (
      select coalesce(sum(cost.cents), 0)::bigint as passed_on_cents
      from {access.visible_portions_to_look_up(user)} cost where cost.parent_id = job.id) costs
    """
  db.page<Listed>(jobs, "portion_id", paging.page())
}

// `evidence` tells an auditor which records back the statement, such as a payroll run.
data Statement is Json { own_work_cents: Cents, markup_cents: Cents, evidence: Name }

fn file_statement(user: User, edit tx: Tx, id: Int, statement: Statement) {
  jobs = access.own_jobs(user)
  locks.require_not_under_review(edit tx, jobs, id)
  tx.must_change("""
    update {jobs}
    set own_work_cents = {statement.own_work_cents}, markup_cents = {statement.markup_cents},
      evidence = {statement.evidence}
    where id = {id}
    """)
}

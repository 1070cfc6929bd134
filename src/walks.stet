// An auditor walks through a production by three lists: its invoices, a portion's costs, and the
// path down to a portion. A page reads only the branches that it shows, and the chain above them,
// where a strike may stand.
import error
import server/db { Page, PageRequest, Tx }
import server/http
import server/verbs { Verbs }
import ./access { Auditor }
import ./api { Paging, RowId }
import ./audit { Audited, Paperwork }
import ./spend { Finding, Portion }
import ./totals { Terms, portion_columns }

pub fn add_routes(edit router: http.Router<Text>) {
  router.with(totals.options, group => {
    group.query("GET /productions/:id/invoices", list_invoices)
    group.query("GET /portions/:id/costs", list_costs)
    group.query("GET /portions/:id/path", show_path)
  })
}

fn list_invoices(auditor: Auditor, edit tx: Tx, id: Int, paging: Paging) -> Page<Audited> {
  page_of(auditor, edit tx, id, :invoices, paging.page())
}

fn list_costs(auditor: Auditor, edit tx: Tx, id: Int, paging: Paging) -> Page<Audited> {
  production_id = production_of(auditor, edit tx, id)
  page_of(auditor, edit tx, production_id, :costs_of(id), paging.page())
}

// A parent is older than its costs, so the page runs from the invoice down to this portion.
fn show_path(auditor: Auditor, edit tx: Tx, id: Int, paging: Paging) -> Page<Audited> {
  production_id = production_of(auditor, edit tx, id)
  page_of(auditor, edit tx, production_id, :path_to(id), paging.page())
}

fn production_of(auditor: Auditor, edit tx: Tx, portion_id: Int) -> Int {
  portions = access.visible_portions(auditor.user)
  error.found(tx.one<Int>("select production_id from {portions} where id = {portion_id}"))
}

// ## A page

type Walk = invoices | costs_of(portion_id: Int) | path_to(portion_id: Int)

fn page_of(
  auditor: Auditor,
  edit tx: Tx,
  production_id: Int,
  walk: Walk,
  wanted: PageRequest,
) -> Page<Audited> {
  // Without this first, any of the statements below might read the whole production.
  make_planner_follow_indexes(edit tx)

  terms = totals.terms_of(auditor.user, edit tx, production_id)
  ids = match walk {
    :invoices => invoice_ids(auditor, edit tx, production_id, wanted)
    :costs_of(portion_id) => cost_ids(auditor, edit tx, portion_id, wanted)
    :path_to(portion_id) => path_ids(auditor, edit tx, portion_id)
  }

  page = tx.page<Paperwork>(audit.paperwork(auditor).where("id = any({ids})"), "id", wanted)
  findings = findings_at(auditor, edit tx, terms, page.items.map(portion => portion.id))
  Page { items: page.items.map(portion => audit.with_finding(findings, portion)), next: page.next }
}

// Postgres can't estimate a branch, since one job may have a single cost or 99,999. So for the rest
// of this transaction it has to follow an index to each row, and not stop to compile a plan.
fn make_planner_follow_indexes(edit tx: Tx) {
  _ = tx.one<Int>("""
    select count(set_config(setting, 'off', true))
    from unnest(array['enable_seqscan', 'enable_bitmapscan', 'enable_sort', 'enable_hashjoin',
      'enable_mergejoin', 'enable_material', 'jit']) setting
    """)
}

// ## The ids that a page is taken from

// These two have the page's ids, and the one after them. Each is asked for as a range of its own
// index. With `= … order by id`, Postgres may go through every production's portions by their ids.
fn invoice_ids(
  auditor: Auditor,
  edit tx: Tx,
  production_id: Int,
  wanted: PageRequest,
) -> List<Int> {
  first = first_id(auditor, edit tx, wanted) else return []
  tx.all<Int>("""
    select id from {access.visible_portions(auditor.user)}
    where parent_id is null and (production_id, id) >= ({production_id}, {first})
      and production_id <= {production_id}
    order by production_id, id limit {wanted.limit + 1}
    """)
}

fn cost_ids(auditor: Auditor, edit tx: Tx, parent_id: Int, wanted: PageRequest) -> List<Int> {
  first = first_id(auditor, edit tx, wanted) else return []
  tx.all<Int>("""
    select id from {access.visible_portions(auditor.user)}
    where (parent_id, id) >= ({parent_id}, {first}) and parent_id <= {parent_id}
    order by parent_id, id limit {wanted.limit + 1}
    """)
}

// The least id that the page may have. Only the library can read an `after`, so this asks it for
// the next portion of any kind.
fn first_id(auditor: Auditor, edit tx: Tx, wanted: PageRequest) -> Int? {
  if wanted.after is none { return 0 }
  portions = access.visible_portions(auditor.user)
  tx.page<RowId>(portions, "id", PageRequest { after: wanted.after, limit: 1 }).items.first()?.id
}

// The ids of a portion and of each one above it.
fn path_ids(auditor: Auditor, edit tx: Tx, portion_id: Int) -> List<Int> {
  tx.all<Int>("""
    with recursive above (id) as (
      select {portion_id}::bigint
      union all
      select (select parent_id from {access.visible_portions(auditor.user)} where portion.id = above.id)
      from above where id is not null)
    select id from above where id is not null
    """)
}

// ## Their figures

// What following the whole production would find at these portions, newest first.
fn findings_at(auditor: Auditor, edit tx: Tx, terms: Terms, ids: [Int]) -> List<Finding> {
  if ids.is_empty() { return [] }

  // `offset 0` keeps each step a lookup by its own index.
  all = access.visible_portions(auditor.user)
  var portions = tx.all<Portion>("""
    with recursive
      shown as (select {portion_columns} from {all} where id = any({ids})),
      above as (
        select * from shown
        union
        select job.* from above, lateral (
          select {portion_columns} from {all} where portion.id = above.parent_id offset 0) job),
      beneath as (
        select * from shown
        union
        select cost.* from beneath, lateral (
          select {portion_columns} from {all} where portion.parent_id = beneath.id offset 0) cost)
    select * from above union all select * from beneath
    """)

  portions.sort_by_int(portion => -portion.id)
  portions.dedup()
  on_those = access.visible_standing_rulings(auditor.user)
    .where("stands_on = any({portions.map(portion => portion.id)})")
  standing = totals.read_rulings(edit tx, on_those)

  // Those above lack their other costs, so what's found at them is wrong, and is left out.
  findings = terms.follow(portions, standing)
  ids.sorted_by(id => -id).map(id => spend.finding_for(findings, id))
}

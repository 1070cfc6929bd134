// Reads the part of a production that one page of an auditor's list depends on. That's the branches
// that it shows, and the chain above them, where a strike may stand.
import error
import server/db { PageRequest, Tx }
import ./access { Auditor }
import ./api { Added }
import ./spend { Finding, Portion }
import ./totals { Stored, Terms }

// Only `in_production` makes one, so each of its statements is planned with the settings there.
pub type Walk { auditor: Auditor, terms: Terms }

pub fn in_production(auditor: Auditor, edit tx: Tx, id: Int) -> Walk {
  // Postgres can't estimate a branch, since one job may have a single cost or 99,999. So for the
  // rest of this snapshot it has to follow an index to each row, and not stop to compile a plan.
  _ = tx.one<Int>("""
    select count(set_config(setting, 'off', true))
    from unnest(array['enable_seqscan', 'enable_bitmapscan', 'enable_sort', 'enable_hashjoin',
      'enable_mergejoin', 'enable_material', 'jit']) setting
    """)

  Walk { auditor, terms: totals.terms_of(auditor.user, edit tx, id) }
}

pub fn around_portion(auditor: Auditor, edit tx: Tx, id: Int) -> Walk {
  portions = access.visible_portions(auditor.user)
  production_id = error.found(tx.one<Int>("select production_id from {portions} where id = {id}"))
  in_production(auditor, edit tx, production_id)
}

// ## The ids that a page is taken from

// These two have the page's ids, and the one after them. Each is asked for as a range of its own
// index. With `= … order by id`, Postgres may go through every production's portions by their ids.
pub fn Walk.invoices(self, edit tx: Tx, wanted: PageRequest) -> List<Int> {
  (id, first) = (@terms.production.id, @first_id(edit tx, wanted) else return [])
  tx.all<Int>("""
    select id from {access.visible_portions(@auditor.user)}
    where parent_id is null and (production_id, id) >= ({id}, {first}) and production_id <= {id}
    order by production_id, id limit {wanted.limit + 1}
    """)
}

pub fn Walk.costs_of(self, edit tx: Tx, id: Int, wanted: PageRequest) -> List<Int> {
  first = @first_id(edit tx, wanted) else return []
  tx.all<Int>("""
    select id from {access.visible_portions(@auditor.user)}
    where (parent_id, id) >= ({id}, {first}) and parent_id <= {id}
    order by parent_id, id limit {wanted.limit + 1}
    """)
}

// The least id that the page may have. Only the library can read an `after`, so this asks it for
// the next portion of any kind.
fn Walk.first_id(self, edit tx: Tx, wanted: PageRequest) -> Int? {
  if wanted.after is none { return 0 }
  portions = access.visible_portions(@auditor.user)
  tx.page<Added>(portions, "id", PageRequest { after: wanted.after, limit: 1 }).items.first()?.id
}

// The ids of a portion and of each one above it.
pub fn Walk.path_to(self, edit tx: Tx, id: Int) -> List<Int> {
  tx.all<Int>("""
    with recursive above (id) as (
      select {id}::bigint
      union all
      select (select parent_id from {access.visible_portions(@auditor.user)} where portion.id = above.id)
      from above where id is not null)
    select id from above where id is not null
    """)
}

// ## Their figures

// What following the whole production would find at these portions, newest first.
pub fn Walk.findings_at(self, edit tx: Tx, ids: [Int]) -> List<Finding> {
  if ids.is_empty() { return [] }

  // `offset 0` keeps each step a lookup by its own index.
  all = access.visible_portions(@auditor.user)
  var portions = tx.all<Portion>("""
    with recursive
      shown as (
        select id, parent_id, cents, location, own_work_cents, markup_cents
        from {all} where id = any({ids})),
      above as (
        select * from shown
        union
        select job.* from above, lateral (
          select id, parent_id, cents, location, own_work_cents, markup_cents
          from {all} where portion.id = above.parent_id offset 0) job),
      beneath as (
        select * from shown
        union
        select cost.* from beneath, lateral (
          select id, parent_id, cents, location, own_work_cents, markup_cents
          from {all} where portion.parent_id = beneath.id offset 0) cost)
    select * from above union all select * from beneath
    """)

  portions.sort_by_int(portion => -portion.id)
  portions.dedup()
  standing = tx.all<Stored>("""
    select portion_id, own_work_cents from {access.visible_standing_rulings(@auditor.user)}
    where stands_on = any({portions.map(portion => portion.id)})
    """)

  // Those above lack their other costs, so what's found at them is wrong, and is left out.
  findings = @terms.follow(portions, standing)
  ids.sorted_by(id => -id).map(id => spend.finding_for(findings, id))
}

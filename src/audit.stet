// What auditors are shown: a production's total, and where missing paperwork matters most.
import json { Json }
import sql { Row, Rows }
import server/db { Tx }
import server/http
import server/verbs { Verbs }
import ./access { Auditor }
import ./certificates
import ./gaps { Gap }
import ./money { Split }
import ./productions { Production }
import ./rulebooks { Rulebook }
import ./rules { Location }
import ./rulings { Standing }
import ./spend { Finding }
import ./totals { Followed, Total }

pub fn add_routes(edit router: http.Router<Text>) {
  router.with(totals.options, group => group.query("GET /productions/:id/report", show_report))
}

// A portion, with what an auditor needs to ask for the paper behind it.
pub data Paperwork is Json, Row {
  id: Int,
  parent_id: Int?,
  cents: Int,
  vendor_id: Int,
  vendor: Text,
  location: Location,
  customer: Text,
  bill_id: Int,
  bill_number: Text,
  own_work_cents: Int,
  markup_cents: Int,
  evidence: Text?,
  ruling: json.AsText<Standing>?,
}

pub fn paperwork(auditor: Auditor) -> Rows<Paperwork> {
  accounts = access.visible_accounts(auditor.user)
  """
    select portion.id, parent_id, portion.cents, portion.vendor_id, vendor.name as vendor,
      portion.location, customer.name as customer, bill_id, bill.number as bill_number,
      own_work_cents, markup_cents, evidence,
      (select ruling from {rulings.standing(auditor.user)} standing where portion_id = portion.id) as ruling
    from {access.visible_portions(auditor.user)}
      join {access.visible_bills(auditor.user)} on bill.id = portion.bill_id
      join {accounts} vendor on vendor.id = portion.vendor_id
      join {accounts} customer on customer.id = portion.customer_id
    """
}

pub data Audited is Json { portion: Paperwork, kept: Split, branch: Split }

pub spec fn Audited.is_from(self, findings: [Finding]) -> Bool {
  any found in findings {
    found.portion.id == @portion.id and found.kept == @kept and found.branch == @branch
  }
}

pub fn with_finding(findings: [Finding], take portion: Paperwork) -> Audited {
  claim result.portion == old portion and result.is_from(findings)

  finding = spend.finding_for(findings, portion.id)
  Audited { portion, kept: finding.kept, branch: finding.branch }
}

// ## The report

// `gaps` ranks single vendors by the money that they haven't explained. `invoices` ranks whole
// branches, so that many small gaps under one invoice are seen too.
data Report is Json {
  production: Production,
  rulebook: Rulebook,
  revision: Text,
  total: Total,
  gaps: List<Audited>,
  invoices: List<Audited>,
}

type RankingSize = Int where 1 <= it <= 100
data Ranking is http.Query { limit: RankingSize = 10 }

// Each list is ranked by the amounts that it shows, and those are what was found at its portions.
spec fn ranks_vendors(shown: [Audited], findings: [Finding], limit: Int) -> Bool {
  gaps.is_ranking(
    shown.map(each => Gap { portion_id: each.portion.id, cents: each.kept.undocumented }),
    findings.map(each => Gap { portion_id: each.portion.id, cents: each.kept.undocumented }),
    limit,
  )
}

spec fn ranks_invoices(shown: [Audited], findings: [Finding], limit: Int) -> Bool {
  gaps.is_ranking(
    shown.map(each => Gap { portion_id: each.portion.id, cents: each.branch.undocumented }),
    findings
      .filter(each => each.portion.parent_id is none)
      .map(each => Gap { portion_id: each.portion.id, cents: each.branch.undocumented }),
    limit,
  )
}

fn show_report(auditor: Auditor, edit tx: Tx, id: Int, ranking: Ranking) -> Report {
  claim if succeeds {
    any totals.follow_production(id: asked) returned found {
      asked == id
        and ranks_vendors(result.gaps, found.findings, ranking.limit)
        and ranks_invoices(result.invoices, found.findings, ranking.limit)
    }
  }

  followed = totals.follow_production(auditor.user, edit tx, id)
  Report {
    production: followed.terms.production,
    rulebook: followed.terms.rulebook,
    revision: certificates.revision_of(auditor, edit tx, id),
    total: followed.total(),
    gaps: rank_vendors(auditor, edit tx, followed, ranking.limit),
    invoices: rank_invoices(auditor, edit tx, followed, ranking.limit),
  }
}

fn rank_vendors(auditor: Auditor, edit tx: Tx, followed: Followed, limit: Size) -> List<Audited> {
  proved require spend.is_one_per_portion(followed.findings)

  claim if succeeds { ranks_vendors(result, followed.findings, limit) }

  at_vendors = followed.findings.map(each => Gap {
    portion_id: each.portion.id,
    cents: each.kept.undocumented,
  })

  ranked = gaps.largest(at_vendors, limit)
  describe(auditor, edit tx, followed, ranked)
}

fn rank_invoices(auditor: Auditor, edit tx: Tx, followed: Followed, limit: Size) -> List<Audited> {
  proved require spend.is_one_per_portion(followed.findings)

  claim if succeeds { ranks_invoices(result, followed.findings, limit) }

  in_invoices = followed.findings
    .filter(each => each.is_invoice())
    .map(each => Gap { portion_id: each.portion.id, cents: each.branch.undocumented })

  prove gaps.is_one_per_portion(in_invoices)
  ranked = gaps.largest(in_invoices, limit)
  shown = describe(auditor, edit tx, followed, ranked)
  prove shown.map(each => Gap { portion_id: each.portion.id, cents: each.branch.undocumented })
    == ranked
  shown
}

fn describe(auditor: Auditor, edit tx: Tx, followed: Followed, ranked: [Gap]) -> List<Audited> {
  claim if succeeds {
    result.size == ranked.size and every at, shown in result {
      shown.portion.id == ranked[at].portion_id and shown.is_from(followed.findings)
    }
  }

  ids = ranked.map(gap => gap.portion_id)
  papers = tx.all<Paperwork>("select * from {paperwork(auditor)} portion where id = any({ids})")
  ids.map(id => {
    portion = papers.first_where(each => each.id == id) else panic("it's in the same snapshot")
    with_finding(followed.findings, portion)
  })
}

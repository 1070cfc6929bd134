// An auditor's report: a production's total, and where missing paperwork matters most.
import json { Json }
import server/db { Tx }
import server/http
import server/verbs { Verbs }
import ./access { Auditor }
import ./audit { Audited, Paperwork }
import ./certificates
import ./gaps { Gap }
import ./productions { Production }
import ./rulebooks { Rulebook }
import ./spend { Finding }
import ./totals { Followed, Total }

pub fn add_routes(edit router: http.Router<Text>) {
  router.with(totals.options, group => group.query("GET /productions/:id/report", show_report))
}

// `gaps` ranks single portions by the undocumented money that stopped there. `invoices` ranks whole
// branches, so that many small gaps under one invoice are seen too.
data Report is Json {
  production: Production,
  rulebook: Rulebook,
  revision: Text,
  total: Total,
  gaps: List<Audited>,
  invoices: List<Audited>,
}

type RankingSize = Int where 1 <= it <= 100
data Ranking is http.Query { limit: RankingSize = 10 }

// Each list is ranked by the amounts that it shows, and those are what was found at its portions.
spec fn is_ranked_by_kept(shown: [Audited], findings: [Finding], limit: Int) -> Bool {
  gaps.is_ranking(
    shown.map(each => Gap { portion_id: each.portion.id, cents: each.kept.undocumented }),
    findings.map(each => Gap { portion_id: each.portion.id, cents: each.kept.undocumented }),
    limit,
  )
}

spec fn is_ranked_by_branch(shown: [Audited], findings: [Finding], limit: Int) -> Bool {
  gaps.is_ranking(
    shown.map(each => Gap { portion_id: each.portion.id, cents: each.branch.undocumented }),
    findings
      .filter(each => each.portion.parent_id is none)
      .map(each => Gap { portion_id: each.portion.id, cents: each.branch.undocumented }),
    limit,
  )
}

fn show_report(auditor: Auditor, edit tx: Tx, id: Int, ranking: Ranking) -> Report {
  claim if succeeds {
    any totals.follow_production(id: asked) returned found {
      asked == id
        and is_ranked_by_kept(result.gaps, found.findings, ranking.limit)
        and is_ranked_by_branch(result.invoices, found.findings, ranking.limit)
    }
  }

  followed = totals.follow_production(auditor.user, edit tx, id)
  Report {
    production: followed.terms.production,
    rulebook: followed.terms.rulebook,
    revision: certificates.revision_of(auditor, edit tx, id),
    total: followed.total(),
    gaps: top_gaps(auditor, edit tx, followed, ranking.limit),
    invoices: top_invoices(auditor, edit tx, followed, ranking.limit),
  }
}

fn top_gaps(auditor: Auditor, edit tx: Tx, followed: Followed, limit: Size) -> List<Audited> {
  proved require spend.is_one_per_portion(followed.findings)

  claim if succeeds { is_ranked_by_kept(result, followed.findings, limit) }

  in_portions = followed.findings.map(each => Gap {
    portion_id: each.portion.id,
    cents: each.kept.undocumented,
  })

  ranked = gaps.largest(in_portions, limit)
  describe(auditor, edit tx, followed, ranked)
}

fn top_invoices(auditor: Auditor, edit tx: Tx, followed: Followed, limit: Size) -> List<Audited> {
  proved require spend.is_one_per_portion(followed.findings)

  claim if succeeds { is_ranked_by_branch(result, followed.findings, limit) }

  in_invoices = followed.findings
    .filter(each => each.is_invoice())
    .map(each => Gap { portion_id: each.portion.id, cents: each.branch.undocumented })

  prove gaps.is_one_per_portion(in_invoices)
  ranked = gaps.largest(in_invoices, limit)
  shown = describe(auditor, edit tx, followed, ranked)
  prove shown.map(each => Gap { portion_id: each.portion.id, cents: each.branch.undocumented })
    == ranked
  shown
}

fn describe(auditor: Auditor, edit tx: Tx, followed: Followed, ranked: [Gap]) -> List<Audited> {
  claim if succeeds {
    result.size == ranked.size and every at, shown in result {
      shown.portion.id == ranked[at].portion_id and shown.is_from(followed.findings)
    }
  }

  ids = ranked.map(gap => gap.portion_id)
  papers =
    tx.all<Paperwork>("select * from {audit.paperwork(auditor)} portion where id = any({ids})")
  ids.map(id => {
    portion = papers.first_where(each => each.id == id) else panic("it's in the same snapshot")
    audit.with_finding(followed.findings, portion)
  })
}

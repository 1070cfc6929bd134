// What rulings do to a branch and to a production, whatever paperwork has been filed. Nothing calls
// these, and `stet prove` proves them.
part of spend

pub proof fn a_struck_branch_is_excluded(
  rules: Rules,
  cap: Cap,
  newest_first: [Portion],
  standing: Rulings,
  top: Size,
) {
  require is_newest_first(newest_first), is_struck(newest_first, standing, top)

  claim if follow(rules, cap, newest_first, standing) returns findings {
    findings[top].branch.qualifying == 0
      and findings[top].branch.undocumented == 0
      and findings[top].markup_below == 0
  }

  decreases top

  if follow(rules, cap, newest_first, standing) returns findings {
    ids_descend(newest_first)
    prove every cost in 0..findings.size {
      if newest_first[cost].parent_id == newest_first[top].id {
        findings[cost].branch.qualifying == 0
          and findings[cost].branch.undocumented == 0
          and findings[cost].markup_below == 0
          and findings[cost].ruling is some(:strike)
      }
    } by {
      if newest_first[cost].parent_id == newest_first[top].id {
        a_struck_branch_is_excluded(rules, cap, newest_first, standing, cost)
      }
    }

    costs_are_under_cap(findings, findings.size, newest_first[top].id, 0)
  }
}

// A portion as an auditor is shown it, in a report or on a walk: its paperwork and its figures.
import json { Json }
import sql { Row, Rows }
import ./access { Auditor }
import ./money { Split }
import ./rules { Location }
import ./rulings { Standing }
import ./spend { Finding }

// A portion, with what an auditor needs to ask for the paper behind it.
pub data Paperwork is Json, Row {
  id: Int,
  parent_id: Int?,
  cents: Int,
  vendor_id: Int,
  vendor: Text,
  location: Location,
  customer: Text,
  bill_id: Int,
  bill_number: Text,
  own_work_cents: Int,
  markup_cents: Int,
  evidence: Text?,
  ruling: json.AsText<Standing>?,
}

pub fn paperwork(auditor: Auditor) -> Rows<Paperwork> {
  accounts = access.visible_accounts(auditor.user)
  """
    select portion.id, parent_id, portion.cents, portion.vendor_id, vendor.name as vendor,
      portion.location, customer.name as customer, bill_id, bill.number as bill_number,
      own_work_cents, markup_cents, evidence,
      (select ruling from {rulings.standing(auditor.user)} standing where portion_id = portion.id) as ruling
    from {access.visible_portions(auditor.user)}
      join {access.visible_bills(auditor.user)} on bill.id = portion.bill_id
      join {accounts} vendor on vendor.id = portion.vendor_id
      join {accounts} customer on customer.id = portion.customer_id
    """
}

// `kept` is the money that stopped at its vendor, and `branch` is all of it, wherever it went.
pub data Audited is Json { portion: Paperwork, kept: Split, branch: Split }

pub spec fn Audited.is_from(self, findings: [Finding]) -> Bool {
  any found in findings {
    found.portion.id == @portion.id and found.kept == @kept and found.branch == @branch
  }
}

pub fn with_finding(findings: [Finding], take portion: Paperwork) -> Audited {
  claim result.portion == old portion and result.is_from(findings)

  finding = spend.finding_for(findings, portion.id)
  Audited { portion, kept: finding.kept, branch: finding.branch }
}

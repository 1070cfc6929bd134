// The rules that the database keeps today, table by table, whichever route writes to it. Each is
// also a step in database.stet, where the tables and their constraints are.
//
// A rule that has run can't be edited. To change one, move it to its place among those steps, and
// add steps that drop it and that add the new one.
import server/db_rules
import ./refusals

// ## Accounts and rulebooks

// The admin's token is a setting, which a stored one would neither end nor be ended by.
pub const admin_has_no_stored_token = db_rules.always(
  "admin_has_no_stored_token",
  "account",
  "id <> 1 or token_hash is null",
  message: "The admin's token is changed by setting ADMIN_TOKEN.",
)

pub const rulebook_is_final = db_rules.on_update("rulebook_is_final", "rulebook", "false")

// ## Productions
//
// Constraints also say that a certificate has an amount, an auditor and a time, and ends a review.

pub const certificate_is_final =
  db_rules.on_update("certificate_is_final", "production", "old.certified_at is null")

// Only a certificate from before `add_shared_cap` keeps a markup cap for each level.
pub const certificate_shares_the_cap = db_rules.on_update(
  "certificate_shares_the_cap",
  "production",
  "new.certified_with_shared_cap = (new.certified_at is not null)",
)

// ## Bills
//
// Constraints also say that a bill is for 1 to 100,000,000,000 cents, that its vendor isn't its
// customer, and that it stays while it's claimed. No unique key is on its number, since pairs that
// an older build stored may match. The database doesn't stop a correction under a review, a
// certificate or a ruling, which `bills.correct_bill` does.

pub const bill_covers_its_portions = db_rules.always(
  "bill_covers_its_portions",
  "bill",
  "cents >= (select coalesce(sum(cents), 0) from portion where bill_id = bill.id)",
  message: "That would claim the bill beyond its value.",
)

// An older build that's still serving would add a bill that `bill_is_not_padded` can't see.
pub const bill_has_its_keys =
  db_rules.on_insert("bill_has_its_keys", "bill", "new.unpadded_key is not null")

// A key keeps the breaks between digits, so that 1-23 isn't 12-3. But 123 may be either of them,
// typed without its break.
pub const bill_is_not_retyped = db_rules.on_insert(
  "bill_is_not_retyped",
  "bill",
  """
    not exists (
      select 1 from bill other
      where other.vendor_id = new.vendor_id
        and replace(other.number_key, '-', '') = replace(new.number_key, '-', '')
        and length(other.number_key) <> length(new.number_key))
    """,
  message: refusals.already_recorded,
)

// This refuses the very same key too, since equal keys are equal without their zeros.
pub const bill_is_not_padded = db_rules.on_insert(
  "bill_is_not_padded",
  "bill",
  """
    not exists (
      select 1 from bill other
      where other.vendor_id = new.vendor_id and other.unpadded_key = new.unpadded_key
        and other.id <> new.id)
    """,
  message: refusals.already_recorded,
)

// These two judge a corrected number as a new bill's is. One that's left alone may be in a pair
// that an older build stored.
pub const correction_is_not_retyped = db_rules.on_update(
  "correction_is_not_retyped",
  "bill",
  """
    new.number = old.number or not exists (
      select 1 from bill other
      where other.vendor_id = new.vendor_id
        and replace(other.number_key, '-', '') = replace(new.number_key, '-', '')
        and length(other.number_key) <> length(new.number_key))
    """,
  message: refusals.already_recorded,
)

pub const correction_is_not_padded = db_rules.on_update(
  "correction_is_not_padded",
  "bill",
  """
    new.number = old.number or not exists (
      select 1 from bill other
      where other.vendor_id = new.vendor_id and other.unpadded_key = new.unpadded_key
        and other.id <> new.id)
    """,
  message: refusals.already_recorded,
)

// A bill's keys only change with its number, so that the two rules above see every change to them.
pub const bill_keeps_its_parties_and_keys_2 = db_rules.on_update(
  "bill_keeps_its_parties_and_keys_2",
  "bill",
  """
    new.unpadded_key is not null
      and (new.id, new.vendor_id, new.customer_id) = (old.id, old.vendor_id, old.customer_id)
      and (new.number <> old.number or old.unpadded_key is null
        or (new.number_key, new.unpadded_key) = (old.number_key, old.unpadded_key))
    """,
)

// Otherwise a corrected bill could be hidden from a report's revision.
pub const bill_keeps_its_first_details = db_rules.on_update(
  "bill_keeps_its_first_details",
  "bill",
  """
    coalesce(new.first_details, (new.number, new.description, new.cents)::text)
      = coalesce(old.first_details, (old.number, old.description, old.cents)::text)
    """,
)

// ## Portions
//
// Constraints also say that a portion is for at least a cent, has its bill's vendor and customer,
// is newer than its parent and is deleted with it, and stays while a ruling stands on it.

pub const portion_covers_its_costs = db_rules.always(
  "portion_covers_its_costs",
  "portion",
  """
    cents >= own_work_cents + markup_cents
      + (select coalesce(sum(cost.cents), 0) from portion cost where cost.parent_id = portion.id)
    """,
  message: "That would account for more money than the vendor was paid.",
)

pub const cost_belongs_to_its_job = db_rules.always(
  "cost_belongs_to_its_job",
  "portion",
  """
    parent_id is null
      or (select (job.production_id, job.vendor_id) = (portion.production_id, portion.customer_id)
        from portion job where job.id = portion.parent_id)
    """,
)

// A total reads all of a production's portions at once.
pub const production_has_room = db_rules.on_insert(
  "production_has_room",
  "portion",
  "(select count(*) from portion other where other.production_id = new.production_id) <= 100000",
  message: "A production can have at most 100,000 portions.",
)

// Otherwise an update could add a portion to a production that's certified or full.
pub const portion_never_moves =
  db_rules.on_update("portion_never_moves", "portion", "new.production_id = old.production_id")

pub const certified_gains_no_portion = db_rules.on_insert(
  "certified_gains_no_portion",
  "portion",
  "(select certified_at is null from production where id = new.production_id)",
  message: refusals.certified,
)

pub const certified_portion_is_final = db_rules.on_update(
  "certified_portion_is_final",
  "portion",
  "(select certified_at is null from production where id = old.production_id)",
  message: refusals.certified,
)

pub const certified_loses_no_portion = db_rules.on_delete(
  "certified_loses_no_portion",
  "portion",
  "(select certified_at is null from production where id = old.production_id)",
  message: refusals.certified,
)

// locks.stet refuses a business's other changes during a review.
pub const reviewed_gains_no_portion = db_rules.on_insert(
  "reviewed_gains_no_portion",
  "portion",
  "(select not under_review from production where id = new.production_id)",
  message: refusals.under_review,
)

// ## Rulings
//
// Constraints also say that at most one stands on a portion, and that only a limit has an amount.

pub const new_ruling_stands =
  db_rules.on_insert("new_ruling_stands", "ruling", "(new.stands_on is null) = (new.kind = 'lift')")

// It only stops standing, and only for a later one.
pub const ruling_is_final = db_rules.on_update(
  "ruling_is_final",
  "ruling",
  """
    (new.id, new.production_id, new.portion_id, new.vendor_id, new.bill_number, new.kind,
        new.own_work_cents, new.reason, new.auditor_id, new.at)
      is not distinct from
      (old.id, old.production_id, old.portion_id, old.vendor_id, old.bill_number, old.kind,
        old.own_work_cents, old.reason, old.auditor_id, old.at)
      and new.stands_on is null
      and exists (
        select 1 from ruling later where later.portion_id = old.portion_id and later.id > old.id)
    """,
)

pub const ruling_is_kept = db_rules.on_delete("ruling_is_kept", "ruling", "false")

pub const ruling_fits_its_portion = db_rules.on_insert(
  "ruling_fits_its_portion",
  "ruling",
  """
    (select (production_id, vendor_id) = (new.production_id, new.vendor_id)
        and (new.own_work_cents is null or new.own_work_cents <= cents)
      from portion where id = new.portion_id)
    """,
)

pub const certified_gains_no_ruling = db_rules.on_insert(
  "certified_gains_no_ruling",
  "ruling",
  "(select certified_at is null from production where id = new.production_id)",
  message: refusals.certified,
)

pub const lift_follows_a_ruling = db_rules.on_insert(
  "lift_follows_a_ruling",
  "ruling",
  """
    new.kind <> 'lift' or (
      select earlier.kind <> 'lift' and earlier.stands_on is null from ruling earlier
      where earlier.portion_id = new.portion_id and earlier.id < new.id
      order by earlier.id desc limit 1)
    """,
  message: "That portion has no standing ruling.",
)

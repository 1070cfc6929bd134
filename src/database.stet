// The database's history, which makes its tables and then changes them. database_rules.stet has the
// rules that are in force today, so any rule that's written out here has since been dropped.
import server/db
import server/db_rules
import server/idempotency_sql
import ./database_rules

pub type Migrations {}

// At startup the server runs any of these that it hasn't run before. To change a table, add a step
// at the end, and never edit one that has run.
pub Migrations is db.Schema {
  steps = [
    db.app_id("9fa474c126447706"),
    idempotency_sql.create_table,
    db.step(
      "create_account",
      """
        create table account (
          id bigserial primary key,
          name text not null,
          role text not null check (role in ('producer', 'vendor', 'auditor', 'staff')),
          location text check (location in ('local', 'outside')),
          token_hash bytea unique,
          constraint only_vendors_have_locations check ((role = 'vendor') = (location is not null)));
        insert into account (name, role) values ('admin', 'staff')
        """,
    ),
    db.step(
      "create_production",
      """
        create table rulebook (
          id bigserial primary key,
          name text not null,
          markup_cap_bps bigint not null check (markup_cap_bps between 0 and 10000),
          undocumented_allowance_bps bigint not null
            check (undocumented_allowance_bps between 0 and 10000));
        create table production (
          id bigserial primary key,
          title text not null,
          producer_id bigint not null references account,
          rulebook_id bigint not null references rulebook);
        create index production_by_producer on production (producer_id, id)
        """,
    ),
    database_rules.rulebook_is_final,
    db.step(
      "create_bill",
      """
        create table bill (
          id bigserial primary key,
          vendor_id bigint not null references account,
          customer_id bigint not null references account check (customer_id <> vendor_id),
          number text not null,
          number_key text not null,
          description text not null,
          cents bigint not null check (cents between 1 and 100000000000),
          constraint recorded_once unique (vendor_id, number_key));
        create index bill_by_vendor on bill (vendor_id, id);
        create index bill_by_customer on bill (customer_id, id)
        """,
    ),
    db_rules.on_update("bill_is_final", "bill", "false"),
    // A portion repeats its bill's parties, so that keys can tie it to them. It has its own copy of
    // the vendor's location, so that correcting that leaves a certified production's total alone.
    db.step(
      "create_portion",
      """
        alter table bill add unique (id, vendor_id, customer_id);
        create table portion (
          id bigserial primary key,
          production_id bigint not null references production,
          bill_id bigint not null,
          vendor_id bigint not null,
          customer_id bigint not null,
          location text not null check (location in ('local', 'outside')),
          cents bigint not null check (cents > 0),
          foreign key (bill_id, vendor_id, customer_id) references bill (id, vendor_id, customer_id));
        create index portion_by_production on portion (production_id, id);
        create index portion_by_bill on portion (bill_id, id);
        create index portion_by_vendor on portion (vendor_id, id);
        create index portion_by_customer on portion (customer_id, id)
        """,
    ),
    database_rules.bill_covers_its_portions,
    db.step(
      "add_statement",
      """
        alter table portion
          add own_work_cents bigint not null default 0 check (own_work_cents >= 0),
          add markup_cents bigint not null default 0 check (markup_cents >= 0),
          add evidence text
        """,
    ),
    // A parent is always older, so there are no cycles. key_on_parent_alone replaces these keys.
    db.step(
      "add_parent",
      """
        alter table portion
          add parent_id bigint check (parent_id < id),
          add unique (id, production_id, vendor_id),
          add foreign key (parent_id, production_id, customer_id)
            references portion (id, production_id, vendor_id) on delete cascade;
        create index portion_by_parent on portion (parent_id, id)
        """,
    ),
    database_rules.portion_covers_its_costs,
    database_rules.production_has_room,
    db.step(
      "add_certificate",
      """
        alter table production
          add certified_cents bigint,
          add certified_by bigint references account,
          add certified_at timestamptz,
          add check (num_nulls(certified_cents, certified_by, certified_at) in (0, 3))
        """,
    ),
    database_rules.certificate_is_final,
    database_rules.certified_gains_no_portion,
    database_rules.certified_portion_is_final,
    database_rules.certified_loses_no_portion,
    database_rules.portion_never_moves,
    db.step(
      "index_bill_without_breaks",
      """
        create index concurrently if not exists bill_without_breaks
          on bill (vendor_id, replace(number_key, '-', ''))
        """,
    ),
    database_rules.bill_is_not_retyped,
    db.step("end_stored_admin_token", "update account set token_hash = null where id = 1"),
    database_rules.admin_has_no_stored_token,
    // A cascade looks for each portion's costs by all of the key's columns. For a production that
    // it has no statistics about, Postgres would go through the whole production each time. So the
    // key is the parent alone, and a rule says the rest.
    database_rules.cost_belongs_to_its_job,
    db.step(
      "key_on_parent_alone",
      """
        alter table portion
          add constraint portion_parent_id_fkey
            foreign key (parent_id) references portion on delete cascade not valid,
          drop constraint portion_parent_id_production_id_customer_id_fkey,
          drop constraint portion_id_production_id_vendor_id_key
        """,
    ),
    db.step(
      "validate_parent_key",
      "alter table portion validate constraint portion_parent_id_fkey",
    ),
    // A certificate from before this step keeps a markup cap for each level. An older build would
    // judge every production that way, so it may neither start again nor certify.
    db.step(
      "add_shared_cap",
      "alter table production add certified_with_shared_cap boolean not null default false",
    ).block_rollback(),
    database_rules.certificate_shares_the_cap,
    // An older build's bills have none, until `older_bills.add_keys` has reached them.
    db.step("add_unpadded_key", "alter table bill add unpadded_key text").block_rollback(),
    db.step(
      "index_bill_without_zeros",
      "create index concurrently if not exists bill_without_zeros on bill (vendor_id, unpadded_key)",
    ),
    db.step(
      "index_unkeyed_bill",
      "create index concurrently if not exists unkeyed_bill on bill (id) where unpadded_key is null",
    ),
    database_rules.bill_has_its_keys,
    database_rules.bill_is_not_padded,
    db_rules.on_update(
      "bill_is_final_but_for_old_keys",
      "bill",
      """
        old.unpadded_key is null
          and (new.id, new.vendor_id, new.customer_id, new.number, new.description, new.cents)
            = (old.id, old.vendor_id, old.customer_id, old.number, old.description, old.cents)
        """,
    ),
    db_rules.drop("bill_is_final"),
    // An older build would let a business state or withdraw during a review.
    db.step(
      "add_review",
      """
        alter table production
          add under_review boolean not null default false,
          add constraint certifying_ends_review check (certified_at is null or not under_review)
        """,
    ).block_rollback(),
    database_rules.reviewed_gains_no_portion,
    // A ruling outlasts its portion and its bill, so it copies what it shows. While it stands, the
    // key in stands_on keeps its portion, and so every one above, since a withdrawal cascades. An
    // older build would leave rulings out of its totals.
    db.step(
      "create_ruling",
      """
        create table ruling (
          id bigserial primary key,
          production_id bigint not null references production,
          portion_id bigint not null,
          stands_on bigint unique references portion check (stands_on = portion_id),
          vendor_id bigint not null references account,
          bill_number text not null,
          kind text not null check (kind in ('limit', 'strike', 'lift')),
          own_work_cents bigint check (own_work_cents >= 0),
          reason text not null,
          auditor_id bigint not null references account,
          at timestamptz not null default clock_timestamp(),
          constraint only_limits_have_amounts check ((kind = 'limit') = (own_work_cents is not null)));
        create index ruling_by_production on ruling (production_id, id);
        create index ruling_by_portion on ruling (portion_id, id)
        """,
    ).block_rollback(),
    database_rules.new_ruling_stands,
    database_rules.ruling_is_final,
    database_rules.ruling_is_kept,
    database_rules.ruling_fits_its_portion,
    database_rules.certified_gains_no_ruling,
    database_rules.lift_follows_a_ruling,
    // From here on, a bill's customer can correct it.
    db_rules.on_update(
      "bill_keeps_its_parties_and_keys",
      "bill",
      """
        (new.id, new.vendor_id, new.customer_id) = (old.id, old.vendor_id, old.customer_id)
          and new.unpadded_key is not null
          and (new.number <> old.number or old.unpadded_key is null
            or (new.number_key, new.unpadded_key) = (old.number_key, old.unpadded_key))
        """,
    ),
    database_rules.correction_is_not_retyped,
    database_rules.correction_is_not_padded,
    db_rules.drop("bill_is_final_but_for_old_keys"),
    // What a bill said before it was first corrected, or null. A revision only has to cover the
    // bills that differ from that. An older build would certify without looking at them.
    db.step("add_first_details", "alter table bill add first_details text").block_rollback(),
    db.step(
      "index_corrected_bill",
      """
        create index concurrently if not exists corrected_bill
          on bill (id) where first_details is not null
        """,
    ),
    database_rules.bill_keeps_its_first_details,
    // A page of invoices doesn't have to step over the costs between them.
    db.step(
      "index_invoice_by_production",
      """
        create index concurrently if not exists invoice_by_production
          on portion (production_id, id) where parent_id is null
        """,
    ),
    // Two stored bills may now get the same key, and both stay. Any new match is still refused,
    // since equal keys are equal without their zeros too. An older build would write the old keys.
    db.step("allow_stored_matches", "alter table bill drop constraint recorded_once")
      .block_rollback(),
    // This leaves `older_bills.add_keys` each bill whose key may differ now, which is any that
    // isn't all ASCII. The rule would refuse that, so it's put back afterwards.
    db_rules.drop("bill_keeps_its_parties_and_keys"),
    db.step(
      "unkey_bills_beyond_ascii",
      "update bill set unpadded_key = null where number ~ '[^[:ascii:]]'",
    ),
    // Its conditions are in another order. With the very same text, a new database would reuse a
    // statement that was prepared when the table had fewer columns.
    database_rules.bill_keeps_its_parties_and_keys_2,
  ]
}

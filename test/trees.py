"""Describes a large production as a tree, and loads it by SQL, since requests take too long."""
from collections import namedtuple

from harness import MOST_CENTS, MOST_PORTIONS, add_account, add_vendor, analyze, enroll
from harness import sql_without_rules

# Two vendors take turns down each branch. `even` is paid for the invoices, which are at depth 0.
Businesses = namedtuple("Businesses", "producer even odd")


def add_businesses():
    return Businesses(add_account("pat", "producer"), add_vendor("even"), add_vendor("odd"))


# A shape gives the parent of portion n, which is an earlier one, or None for an invoice.


def invoices_alone(n):
    return None


def one_job(n):
    return 0 if n else None


def one_chain(n):
    return n - 1 if n else None


def small_jobs(n):
    """Each invoice has four costs."""
    return n - n % 5 if n % 5 else None


class Production:
    """Enrolls a production, whose portion n will have the id `first + n` once it's loaded."""

    def __init__(self, businesses, first, shape, count=MOST_PORTIONS):
        self.id, self.businesses = enroll(businesses.producer.id), businesses
        self.first, self.last = first, first + count - 1
        self.parents = [shape(n) for n in range(count)]
        self.depths, self.branch_sizes = [], [1] * count
        for above in self.parents:
            self.depths.append(0 if above is None else self.depths[above] + 1)
        for n, above in reversed(list(enumerate(self.parents))):
            if above is not None:
                self.branch_sizes[above] += self.branch_sizes[n]

    def load(self, cents=None, bill=lambda n: n):
        """Adds the portions, and their bills.

        Portion n is for `cents(n)`, or by default a cent for each portion in its branch. It claims
        the bill of portion `bill(n)`, and a bill has the id of its own portion.
        """
        producer, even, odd = self.businesses
        vendors = [(even, odd)[depth % 2].id for depth in self.depths]
        rows = [
            (
                self.first + n,
                "null" if above is None else self.first + above,
                self.first + bill(n),
                vendors[n],
                producer.id if above is None else vendors[above],
                cents(n) if cents else self.branch_sizes[n],
            )
            for n, above in enumerate(self.parents)
        ]
        columns = ", ".join(f"'{{{','.join(map(str, column))}}}'::bigint[]" for column in zip(*rows))
        loaded = f"unnest({columns}) loaded (id, parent_id, bill_id, vendor_id, customer_id, cents)"
        sql_without_rules(f"""
            insert into bill
              (id, vendor_id, customer_id, number, number_key, unpadded_key, description, cents)
              select id, vendor_id, customer_id, id, id, id, 'work', {MOST_CENTS} from {loaded}
              where id = bill_id;
            insert into portion
              (id, production_id, parent_id, bill_id, vendor_id, customer_id, location, cents)
              select id, {self.id}, parent_id, bill_id, vendor_id, customer_id, 'local', cents
              from {loaded};
            select setval('bill_id_seq', max(id)), setval('portion_id_seq', max(id)) from portion;
            """)

    def load_limits(self):
        """Limits every portion to nothing, each with the longest reason."""
        sql_without_rules(f"""
            insert into ruling
              (production_id, portion_id, stands_on, vendor_id, bill_number, kind, own_work_cents,
                reason, auditor_id)
              select production_id, id, id, vendor_id, bill_id, 'limit', 0, repeat('x', 200), 1
              from portion where production_id = {self.id} order by id;
            """)


CENTS_AT_THE_BOTTOM = MOST_CENTS - (MOST_PORTIONS - 1)


def load_longest_chain():
    """Each vendor passes on all but a cent of the job, and `odd` is left with the rest."""
    film = Production(add_businesses(), 1_000_000, one_chain)
    film.load(cents=lambda n: MOST_CENTS - n)
    analyze()
    return film

# Local Film Spend

A regional film commission repays part of what productions spend locally, but a local supplier may
pass most of a job elsewhere. This HTTP service on Postgres follows a production's invoices down
through its subcontractors, and counts each cent as qualifying, excluded or undocumented. An auditor
gets the qualifying total and the branches whose missing paperwork matters most, and then certifies
the total.

## From an invoice to a certificate
Build the server, and start it on a development database. That's kept in data/, and the ids below
suppose that it's new. You need bash, curl 7.82 or later, and Postgres 14 or later.

    stet build
    export ADMIN_TOKEN=$(openssl rand -hex 16)
    kit/bin/with-database tmp/main &
    curl -s --retry 30 --retry-delay 1 --retry-connrefused 127.0.0.1:8080/healthz; echo

The commission's staff register a producer, two vendors and an auditor. They also set the rates, and
enroll the production.

    as() { curl -s -H "Authorization: Bearer $1" "127.0.0.1:8080$2" "${@:3}"; echo; }
    token() { as $ADMIN_TOKEN /accounts/$1/token -X POST | cut -d'"' -f4; }

    as $ADMIN_TOKEN /accounts --json '{"name": "Pat", "role": "producer"}'
    as $ADMIN_TOKEN /accounts --json '{"name": "Sets", "role": "vendor", "location": "local"}'
    as $ADMIN_TOKEN /accounts --json '{"name": "Steel", "role": "vendor", "location": "outside"}'
    as $ADMIN_TOKEN /accounts --json '{"name": "Ada", "role": "auditor"}'
    as $ADMIN_TOKEN /rulebooks --json '{"name": "2027", "rules": {"markup_cap_bps": 1000, "undocumented_allowance_bps": 500}}'
    as $ADMIN_TOKEN /productions --json '{"title": "Harbor Lights", "producer_id": 2, "rulebook_id": 1}'
    PAT=$(token 2) SETS=$(token 3) ADA=$(token 5)

Pat claims a local set builder's bill for 10,000 cents. The builder passed 7,000 of that to an outside
steel mill, and states what it did with the rest.

    as $PAT /bills --json '{"vendor_id": 3, "number": "S-1", "description": "Pier set", "cents": 10000}'
    as $PAT /productions/1/invoices --json '{"bill_id": 1, "cents": 10000}'
    as $SETS /bills --json '{"vendor_id": 4, "number": "88", "description": "Girders", "cents": 20000}'
    as $SETS /portions/1/costs --json '{"bill_id": 2, "cents": 7000}'
    as $SETS /portions/1/statement -X PUT --json '{"own_work_cents": 2000, "markup_cents": 1000, "evidence": "March payroll"}'

Ada reads the report. It has 2,700 cents qualifying, which is the builder's own work and 700 of its
markup. The other 300 of markup is excluded, and 7,000 is undocumented, with Steel as the gap.

    REPORT=$(as $ADA /productions/1/report); echo "$REPORT"

Ada certifies that total, and names the report by its `revision`. That would be refused if the
paperwork had changed since.

    REVISION=$(echo "$REPORT" | grep -o '"revision":"[^"]*"' | cut -d'"' -f4)
    as $ADA /productions/1/certify --json '{"qualifying_cents": 2700, "revision": "'$REVISION'"}'
    as $PAT /productions

Pat's production now has a `certified_cents` of 2700. It was certified with a gap still in it, and it
can't be reopened. To stop the server, run `kill $!`.

## Deploying and upgrading
The server needs ADMIN_TOKEN, of at least 16 bytes, and a Postgres 14 or later in DATABASE_URL. It
listens on HOST and PORT, which default to 127.0.0.1:8080.

**Stop an older build before you start this one.** One that's still running can't record bills, and may
correct them by its own rules. It may also certify without seeing rulings, reviews or corrected bills,
so it can certify struck money, and that can't be undone.

Before the server serves, it migrates the database, and from then on an older build can't start. It
also works out new keys for any bills that an older build stored, which takes 20 to 40 s for each
100,000 that need them.

## How money is judged
A producer or a vendor records each **bill** that it receives, and claims **portions** of it. A
producer's portion is an *invoice* of a production. A vendor's is a *cost* of a portion that it was
paid for, and so on to any depth, up to 100,000 portions in a production. A portion and everything
beneath it is a **branch**. Each vendor also files a **statement** of its own work and markup.

| The part of a portion that's | At a local vendor | At an outside vendor |
|-|-|-|
| Paid to suppliers | Judged at each supplier | Judged at each supplier |
| Own work | Qualifying | Excluded |
| Markup | Qualifying up to `markup_cap_bps` of what it paid suppliers, less the markup that qualifies beneath it, and then excluded | Excluded |
| Unexplained | Qualifying up to `undocumented_allowance_bps` of its own work, and then undocumented | Undocumented |

The two rates come from the production's rulebook. They're in hundredths of a percent, and a share
is rounded down to the cent.

Even a local supplier has to account for what it was paid, since it may have passed the money on too.
An outside vendor's unexplained money isn't excluded, since paperwork could still show that it came
back to the region.

A chain of vendors shares one markup cap. An added vendor can still raise the markup that qualifies, up
to the cap on what the top vendor paid. Only a production that an older build certified with a cap for
each level keeps one for each.

## Reviews and rulings
While an auditor has a production `under_review`, a business gets 409 for any invoice, cost, statement
or withdrawal in it, or for changing one of its bills. Staff can still withdraw and correct locations.
Neither ruling nor certifying needs a review, and certifying ends one.

An auditor makes a **ruling** on a portion, with a `kind` and a `reason`, even for a lift. Only a
portion's latest ruling stands.

| Kind | What it does to the money |
|-|-|
| `limit` | A local vendor's own work above `own_work_cents` is excluded, whatever it states now or later, and earns no allowance. The limit is from 0 to the portion's amount |
| `strike` | Every cent of the branch is excluded, at the vendor that kept it. For the markup cap, it comes off what each vendor above paid suppliers, once |
| `lift` | Leaves the portion with no standing ruling. If it has none, that's 409 |

Nobody can withdraw a portion while a ruling stands on it or beneath it, and a certified production
takes no rulings or reviews. A total's `disallowed_cents` is what would qualify with no rulings, less
what does. A standing ruling shows as `ruling` in an auditor's lists and in its vendor's job. A
customer only sees whether that very portion is `struck`.

## Correcting a bill
A bill's customer can correct its `number`, `description` and `cents`, even once it's claimed. It keeps
its id, its portions and everything beneath them, so no total changes. A report that was read before
the correction can't be certified. A correction gets 409, and changes nothing, if:
- the new number is that of another bill from the same vendor
- the new amount is less than what's claimed
- it changes a bill that's claimed in a certified production, or in one that's under review
- a limit or a strike stands on a portion of the bill, and either the amount rises, or the number's
  letters, digits or breaks between digits change

## Routes
Each route takes a bearer token, apart from `GET /healthz`. That doesn't check the database, so it answers
200 even while the database is down. Staff can do whatever an auditor can. A list takes `limit`,
and its `next` is the `after` of the following page. A write that's sent again with the same
`idempotency-key` header is only done once while that key lasts, which is a day. An error is
`{"error": "…"}`.

| Route | Who | What it does |
|-|-|-|
| `POST /accounts` | Staff | Adds a `producer`, `vendor`, `auditor` or `staff` |
| `POST /accounts/:id/token` | Staff | Issues a new token each time, which ends the last one. The admin's only token is ADMIN_TOKEN |
| `PUT /accounts/:id/location` | Staff | Corrects a vendor's `location` |
| `POST /rulebooks`, `POST /productions` | Staff | Sets rates, and enrolls a production |
| `GET /accounts`, `/rulebooks`, `/productions`, `/bills` | Anyone | Lists those that the caller may see |
| `GET /portions` | Anyone | The same, by `production_id` or `bill_id` if given |
| `POST /bills` | Producer, vendor | Records a bill that the caller received |
| `PUT /bills/:id` | Its customer | Corrects its `number`, `description` and `cents`, which are all needed |
| `POST /productions/:id/invoices` | Its producer | Claims a portion of a bill |
| `GET /jobs` | Vendor | Lists the portions that it was paid for, and what's unexplained in each |
| `POST /portions/:id/costs` | Its vendor | Attaches a portion of a supplier's bill |
| `PUT /portions/:id/statement` | Its vendor | States own work and markup, and names the evidence |
| `DELETE /portions/:id` | Its customer, staff | Withdraws it, with everything beneath it |
| `DELETE /bills/:id` | Its customer, staff | Removes a bill that isn't claimed |
| `GET /productions/:id/total` | Its producer, auditor | Splits the claim into the three classes, and says how much the rulings disallow |
| `GET /productions/:id/report` | Auditor | The total, a `revision` that stands for the paperwork and standing rulings, and the `gaps` and `invoices` with the most undocumented money, up to `limit` (10) of each |
| `GET /productions/:id/invoices`, `/portions/:id/costs` | Auditor | Walks down a level |
| `GET /portions/:id/path` | Auditor | Lists the chain from the invoice down to this portion |
| `PUT /productions/:id/review` | Auditor | Starts or ends a review, by `under_review` |
| `POST /portions/:id/rulings` | Auditor | Makes a ruling |
| `GET /productions/:id/rulings` | Auditor | Lists every ruling made, oldest first, even once its portion is gone |
| `POST /productions/:id/certify` | Auditor | Makes the production final, if `qualifying_cents` is still its total and `revision` still stands for its paperwork and standing rulings |

An auditor's lists give two splits for each portion. `kept` is the money that stopped at its vendor,
and `branch` is all of it, wherever it went. A page of invoices, of costs or of a path only reads the
branches that it shows and the chain above them, whatever else the production has. That usually takes
a few milliseconds, and about a second if those hold 100,000 portions.

## What's proved, and what's only tested
The calculation and the report's rankings are proved. The database checks the rules on what's stored,
and the rest is only tested. `stet prove` checks the proofs, and `stet test --scripts` runs the tests
and the scripts in test/, which need psql.

### Proved of the calculation
These hold for any well-formed production, with any rulings. That means up to 100,000 portions, where
each cost is newer than the portion above it, and no vendor accounts for more than it was paid. The
claims are in src/rules.stet, src/spend.stet and the two src/*_claims.stet.

- **The calculation finishes,** with no crash or overflow.
- **Every cent is counted once.** Each portion's qualifying, excluded and undocumented cents are never
  negative, and add up to exactly its amount. The production's three totals add up to exactly its
  invoices, and each is the sum of what its vendors kept in that class.
- **The rules are followed.** The money that each vendor kept is split as "How money is judged" says,
  and as any limit or strike requires. A branch's split is that, plus the splits of the branches
  beneath it.
- **A branch has one markup cap,** however deep it goes. All the markup that qualifies in it fits under
  the cap's share of the unstruck money that its top vendor paid suppliers. Productions that were
  certified with a cap for each level are exempt.
- **An outside vendor's branch qualifies only by what qualifies at its suppliers.**
- **Nothing qualifies without a local statement.** A branch qualifies for nothing unless a local vendor
  somewhere in it has stated some work or markup. A production qualifies for no more than the money
  that stopped at such vendors.
- **Every cent of a struck branch is excluded,** whatever is filed or ruled beneath the strike.
- **Own work above a limit is excluded.** What a limited vendor keeps qualifies for at most its limit,
  the allowance on that limit, and the markup that it states, up to the cap. This doesn't bound its
  branch (see "Known limits").
- **Limiting or striking portions that had no ruling never raises what qualifies,** in any branch or in
  the production. `disallowed_cents` is exactly what the rulings take off, and is never negative.

### Proved of the report
These hold for the report that the route's handler returns. The claims are in src/gaps.stet,
src/audit.stet and src/reports.stet.

- **It shows where the most money is undocumented.** `gaps` lists the portions whose vendors kept the
  most, and `invoices` lists the invoices with the most in their whole branch. Each entry shows the
  amount that it's ranked by.
- **Each list has the largest first,** and the older first in a tie. It skips none until it reaches
  `limit`, repeats none, and shows none that has no undocumented money.

### Where the proofs stop
They take the paperwork as it's filed. Markup that a vendor states as own work counts as own work, and
money only counts as passed to an outside vendor once that bill is attached.

They can't see into SQL either, and don't cover the code around the calculation. So these are only
tested:
- The database holds only well-formed productions.
- The calculation is given the right rulebook, all of the portions in order, and the rulings that stand.
  That includes a lift ending a ruling, and a later ruling replacing an earlier one.
- A page of an auditor's list, which gives the calculation only its branches and the chain above them,
  has the same figures as the report (src/model.tests).
- Only an older build's certificates escape the shared cap (src/upgrade.tests).
- The calculation's answers reach the rankings, the replies and the certificate unchanged.
- Each entry in a report has the right vendor, bill and statement, and the auditor's other lists show
  the right portions.

### Checked by the database on every write
src/database_rules.stet lists the database's rules. These are tested with plain SQL, and with requests
that race.

- A bill is never claimed beyond its value, across all productions. A copy that's recorded under
  another number counts as another bill (see "Known limits").
- A corrected number is never another bill's, and a bill's vendor and customer never change.
- No vendor accounts for more than it was paid.
- A certificate is never edited, and its production's portions, rulings and rates never change.
- A portion stays while a ruling stands on it or beneath it, and a ruling's entry in the list is never
  edited or removed.

### Only tested
| What the tests check | Where |
|-|-|
| **The server agrees with a plain model** on which requests are accepted, the totals, the report and its revision, the walks and the lists. The runs are generated, and have bills, claims, statements, withdrawals, corrected bills and locations, reviews, rulings and certifications. | src/model.tests |
| **Correcting a bill loses no paperwork** and changes no total, and a refused correction changes nothing. | src/bill_corrections.tests |
| **A bill doesn't change in a certified production or one under review,** and a limited or struck bill keeps its number and isn't raised, even in a race. The route checks those, and the database doesn't. | src/bill_corrections.tests |
| **A certification is refused after each kind of change** to the paperwork or the standing rulings, even one that races it. A revision is a SHA-256 hash of those. | src/certificates.tests, src/bill_corrections.tests |
| **No business changes a production once its review has started,** even by a request that was already under way. | src/reviews.tests, test/slow_filing.py |
| **A business's replies and refusals don't depend on another's secrets,** which are its suppliers, amounts and markup, and the reason and the amount in its ruling. "Known limits" lists what does show. | src/privacy.tests |
| **Each caller sees and changes only what it may,** and an account has only one token. | src/main.tests, src/accounts.tests |
| **A bill that's recorded twice is recognized,** and so is a retry while its key lasts. | src/bills.tests, src/portions.tests |
| **An older build's bills get their new keys,** even when two copies start together. | src/upgrade.tests, test/older_bills.py |
| **Productions of 100,000 portions work.** A report takes about 0.6 s, or 1.3 s with the longest evidence, and 0.5 s more with a ruling on every portion. | test/largest.py, test/deepest*.py |
| **The work on a new production grows in step with its size.** | test/stale_statistics.py |
| **A page of an auditor's list reads only a few rows for each portion that it depends on,** even when Postgres has missing or misleading statistics. It takes at most twice as long in a production that's 100 times the size. | test/walk_*.py |

## Known limits
**Bill numbers.** Case, punctuation and leading zeros don't make another number, and NOTES.md has the
whole rule.
- Look-alike letters and the digits of different scripts make different bills, so an auditor has to
  spot those. So do 2027-0042 and 202742, 12-34 and １２ー３４, Nº 77 and N° 77, or INV-79 and #79.
- Accents count, so a number whose capitals were typed without them, as is usual in Greek, is another
  bill. A leading 〇 isn't dropped as a zero is, so 第〇一号 isn't 第一号.
- A vendor that really has both 12-1 and 121, 1-23-4 and 12-34, or 7 and 007, has the second refused.
- A vendor that's registered twice has two sets of bill numbers, so one bill can be claimed under each.
- Any business can record a vendor's number first, which shuts out the real customer. Staff settle
  that by removing the bill, which they can't do once it's in a certified production.
- A bill in a certified production can't be raised, even for another production that needs it.

**Audits.**
- A limit is only on own work. Outside a review, the vendor can restate the rest as markup or attach
  a supplier's bill for it, and that's judged as usual. With local suppliers, its branch can still
  qualify in full.
- A ruling doesn't name the report that it's based on. Outside a review, a bill can be renumbered just
  before it's ruled on, and its old number recorded again. One that's only beneath a strike always can.
- The allowance may cover an outside bill that was never attached. The commission can set it to zero.
- The report ranks portions, so a large undocumented bill that's claimed in small ones can drop out.
- Staff can certify in an auditor's name, by issuing its token. They can also add a spare staff account,
  which still works once their own token is ended.

**Load.**
- There are no quotas. A vendor at any depth can use up a production's 100,000 portions, and nobody
  can then add one until that branch is withdrawn. Nothing limits a business's bills either.
- A change to tens of thousands of portions can keep getting 503 while others file in its production.
- A vendor can hold off a review, and slow everyone down, by repeating a large withdrawal that's
  refused. One very large withdrawal can slow other productions too.

**Privacy.**
- A producer's totals can give away a margin. If its only vendor is local and has no suppliers, the
  excluded total is exactly that vendor's markup, and watching the totals move can tell as much in a
  larger production.
- A customer may infer a ruling from a withdrawal or a correction that's refused, or from its totals,
  which can show a limit's exact amount.
- A business that guesses a vendor's bill number learns whether it's recorded, from the 409, though
  not by whom or for how much.
- Ids count up, so they tell how many bills and portions everyone has added, and a refusal tells when
  a production has reached its limit of portions.
- Staff can act as any business, by issuing its token and keeping it. That ends the business's own
  token, but the paperwork doesn't record who filed it.

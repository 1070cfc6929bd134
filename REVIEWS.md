# Reviews

## 2027-01-07, at 591b098
P and Q are producers, and A and B are local vendors. The cap is 10% and the allowance is 5%.

### Bugs
1. **A bill is claimed twice if its number is retyped in Turkish capitals.**
   - Input: P records A's bill "Yapı-7" for 1,000 cents, and Q records A's "YAPI-7" for 1,000. Each
     claims all of it in its own production, and A states 1,000 of own work on each.
   - Right answer: Q gets 409. I is the capital of ı, so the numbers differ only in case. NOTES.md and
     README.md say that case doesn't count, and "İNV-7" is already the same as "inv-7".
   - What it did: Q got 201, and each production qualified for 1,000, so 2,000 on a bill of 1,000.
     "ışık-7" and "IŞIK-7" are two bills too, and correcting another bill to "YAPI-7" gets 204.
2. **Different bills are refused as duplicates if their numbers have the Chinese and Japanese zero, 〇.**
   - Input: P records A's bill "第一号" (no. 1), and then "第一〇号" (no. 10) and "第一〇〇号" (no. 100).
   - Right answer: 201 for each. They differ in more than case, spaces, punctuation or leading zeros.
   - What it did: the last two got 409, "That vendor's bill has already been recorded", and so does a
     correction to "第一〇号". Likewise "一〇一" (101) shuts out "一一" (11), and "A❶" shuts out "A❷".

### For the owner to decide
These follow the rules as they're written, and each was seen to happen.

Money that can be repaid twice, or in spite of a ruling:
- **A limit can be escaped by renumbering.** An auditor limits P's 1,000 on "L-1" to 100. P corrects
  the number to "L-1x", records "L-1" again and claims it in another production. 1,100 now qualifies.
- **A limit can be escaped by attaching a bill.** A's 10,000 of own work is limited to 0. A restates it
  as 0 and attaches B's bill for 10,000, which B states as own work. All of it qualifies again, and
  `disallowed_cents` goes back to 0.
- **A strike can be escaped by raising the bill.** P raises a struck bill from 1,000 to 2,000, and claims
  the new 1,000. It qualifies, even in the same production.
- **A ruling doesn't name the report that it's based on.** Outside a review, P renumbers "R-1" to "R-9"
  after the auditor has read the report. The strike is then recorded against "R-9", and "R-1" can be
  recorded again. A bill that's only beneath a strike can be renumbered at any time.
- **Some copies of a number count as new bills:** "A-7" with a Cyrillic А, "17" as "١٧", and "2027-0042"
  as "202742".
- **The allowance can cover money that went outside,** if its bill is never attached. 1,000 of own work
  and 50 unexplained qualifies for 1,050.

Honest businesses that can be shut out:
- **One certified cent freezes a whole bill.** Its customer can't raise a mistyped amount for another
  production, and staff can't remove it. That's also true of a bill that the wrong business recorded
  first, which shuts the real customer out for good.
- **Some different numbers are refused as one bill:** "12-1" and "121", or "7" and "007". So are
  "1-23-4" and "12-34", which have no break in common, though NOTES.md says that moving a break makes
  another number.
- **One vendor's costs can use up a production's 100,000 portions,** and its producer then gets 409.
- **A very large change can keep getting 503 while others file.** With one invoice and statement a
  second in the production, correcting the location of a vendor with 50,000 portions failed four times
  running, each after 12 s or more, and then worked. With 10,000 it always worked. Withdrawing 49,500
  portions failed too, with eight others filing. This is the server library's way with conflicts.

What a business can learn, or have done in its name:
- **A producer's totals can show a vendor's exact markup or limit.** With one vendor, a markup of 300
  showed as 300 excluded, and a limit of 123 as 123 qualifying.
- **A 409 tells a stranger that a bill's number is recorded.**
- **Staff can file as any business,** by issuing its token, and the paperwork doesn't show it.

### Also tried, with nothing wrong
- Corrections with odd bodies, text and ids, from each wrong kind of caller, and with a reused
  idempotency key. Bad paging, and about 50 pairs of bill numbers.
- On two servers, 32 callers filing, correcting and reading reports in one production. Three of 3,997
  requests got 503, and the total matched those that were accepted. Also 150 races among two
  corrections, a new bill, a claim and a certification, and a restart.
- Productions of 100,000 portions with none, a tenth and all of their bills corrected, before and after
  Postgres analyzed them. Reports took at most 1.2 s. Refusing to withdraw a chain of 100,000 with a
  strike at its bottom took 21 s.

Upgrading an older build's database wasn't tried.

## 2027-01-07, again, at 4ccf1be
This looked where the review above didn't. The code is the same, so its two bugs still stand. The
parties and rates are as above, and X is an outside vendor.

### Bugs
1. **Reading all of a large production's paperwork takes minutes.** Each request is quick, but it takes
   longer the larger the production is, however little it returns.
   - Input: a production has 100,000 invoices, loaded by SQL and analyzed. An auditor follows `next`
     through `GET /productions/:id/invoices`, at the largest `limit`, 100. Another has 2,000 invoices
     with four costs each, and the auditor reads its invoices and each portion's `/costs`.
   - Right answer: seconds. That's the only way to read every statement and its evidence, which a
     certificate covers. Paging through the same 100,000 with `GET /portions` took 1.6 s, and their
     report took 0.4 s.
   - What it did: the list took 136 s, and the walk of 10,000 portions took 281 s, on an idle server.

### For the owner to decide
Each of these was seen to happen.

README.md promises more than the program does:
- **Passing a job around does raise the markup that qualifies.** A is paid 110,000, pays X 10,000 and
  states the rest as markup, and 1,000 qualifies. If A pays B 100,000, B pays X the 10,000, and both
  state the rest as markup, 10,000 qualifies. That's the owner's formula, and rule 8 holds, since B's
  excluded markup counts as money paid to a supplier. But README.md says "passing a job around doesn't
  raise it".
- **An idempotency key only lasts a day.** With its stored key aged by 24 hours, the same invoice under
  the same key was claimed again, within its bill's value. That's the server library's rule, but
  README.md says "only done once", with no limit.

Money that can be repaid twice, or in spite of a ruling:
- **A vendor that's registered twice has two sets of bill numbers.** Staff added "A" again with no
  warning. Its "T-1" for 1,000 was recorded under each account, and 2,000 qualified.
- **Greek capitals make another number,** since they're written without accents. "Τιμολόγιο 7" and
  "ΤΙΜΟΛΟΓΙΟ 7" each qualified in full. "12-34" and "１２ー３４", "Nº 77" and "N° 77", and "INV-79" and
  "#79" are different bills too.
- **An older build that's left running can certify struck money,** as README.md warns. The build from
  before rulings certified 12,100 for a production whose total was 0, and that can't be undone.

What an auditor can miss, or be kept from:
- **A bill that's claimed in small portions drops out of the report.** X's 1,000,000, all undocumented,
  was claimed as 200 invoices of 5,000, beside ten of 6,000 from A. Both rankings showed only A's.
- **A vendor can hold off a review.** A had a chain of 20,000 portions with a strike at its bottom, and
  kept 30 withdrawals of it going, which were all refused. Starting a review got 503 after 30 s, and
  Q's requests about other productions took 6 to 8 s. Likewise, while one honest withdrawal of 99,000
  portions had 20 statements waiting for it, another production's total took 13 s.
- **Staff can certify in an auditor's name,** by issuing that auditor's token, and `certified_by` shows
  the auditor. They can also add a spare staff account, which still works once their own token is ended.

### Also tried, with nothing wrong
- Upgrading databases that four older builds filled (a598769, 750a062, d697fa3 and b128aee). Certified
  figures, bills, matching pairs, tokens and idempotency keys all held, and no older build would start
  afterwards. An upgrade of 60,000 bills that was killed 14 times then finished correctly.
- Killing the server 12 times and cutting its database connections 12 times, while eight callers filed
  and ruled, and retried under their keys. Each of 17,364 writes was done once. A large withdrawal that
  was killed midway changed nothing. A dump and restore kept the certified reports, and the restored
  database still refused an overclaim and a padded number.
- 250 random productions with rulings, corrected locations and rates from 0 to 100%, against a model in
  Python of README.md's table. Totals, rankings and paged walks all matched.
- Certifying 100,000 portions while other productions were filed, 32 such reports at once, and 200 races
  of a corrected location with new invoices on two servers.
- Odd text and bodies in rulings, statements, reviews, accounts and rulebooks, and the bill numbers
  that grow most when they're normalized.
- Five shapes of tree, of 9,000 portions, with missing or misleading statistics. No request took over 2.3 s.

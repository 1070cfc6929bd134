# Notes

## Open questions
None.

## Rules that must always hold
1. Every claimed cent is qualifying, excluded or undocumented, and only one of them.
2. A supplier's bill is never claimed beyond its value, across all productions.
3. Money passed to an outside vendor qualifies only where that vendor documents local spending
   beneath it. This is about money that the paperwork shows going outside.
4. No vendor accounts for more money than it was paid.
5. Auditors are shown the largest gaps in the paperwork first.
6. A certified production's figures never change, and the bills behind them stay claimed.
7. Nobody but the commission sees another business's suppliers or margins, and nobody files
   paperwork for another business. The four exceptions are under "Known limits".
8. However many vendors a job passes through, all the markup that qualifies in a branch is at most
   the cap's share of what its top vendor paid suppliers, less any of that money that's struck. Only
   productions that were certified before the cap was shared are exempt.
9. A certificate covers exactly the paperwork and standing rulings of the report that it names.
10. Whatever a business files, nothing in a struck branch qualifies, and no more of a portion's own
    work qualifies than its limit.
11. Limiting or striking a portion that had no standing ruling never raises what qualifies in any
    branch or production.
12. Nobody withdraws a portion while a ruling stands on it or anywhere beneath it, so a struck
    portion's bill stays claimed.
13. The record of a ruling never changes or disappears.
14. No business changes a production's paperwork while it's under review.
15. Only the commission and the portion's own vendor see a ruling's reason or limit.
16. Correcting a bill loses nobody's paperwork, and changes no production's total.
17. A refused correction changes nothing.
18. While a ruling stands on a portion of a bill, no correction frees that bill's number or leaves
    more of it to claim.
19. A portion has the same figures in every list as in its production's report.

## Other rules
- Markup is capped against all the suppliers' bills that the vendor attached, wherever those suppliers
  are, since a local vendor's markup stays in the region either way.
- Markup that qualifies beneath a portion comes off its cap, even from beneath an outside vendor.
  Markup that's excluded uses up nothing.
- Only a local vendor's spending qualifies without paperwork, and only up to a share of the work that
  it documented as its own. So a vendor that has filed nothing gets nothing.
- An outside vendor's unexplained money is undocumented and not excluded, since paperwork could still
  show that it came back to the region.
- A local supplier's bill isn't enough to count as local spending. That supplier may have passed the
  money on too, so it has to account for it like any other vendor.
- The customer who records a bill says what it's worth. The vendor that issued it can see it, and
  auditors can check it against the paper. The service holds references, and not scans.
- A bill is known by its vendor and its number, whoever records it. Case, spaces and punctuation in
  the number don't count, except that moving a break between digits makes another number. So 1-23
  isn't 12-3, but 123 is the same as either. A second recording gets 409.
- In a bill's number, i, ı, I and İ are all one letter, so an accent counts the same on any of them.
- Every character that Unicode calls a number is part of a bill's number. One that's a way to write
  digits or letters is those, so ① is 1 and Ⅷ is VIII. Any other that isn't a decimal digit, such as 〇
  or ❶, counts as a letter does.
- Two numbers are also the same bill if they match, break for break, without the zeros that lead each
  run of digits, in any script. A run of nothing but zeros counts as one. So 2027-42 is 2027-0042, but
  202742 isn't.
- Stored bills are matched by today's rules. A pair that an older build stored, and that matches now,
  stays as it is.
- A vowel sign is part of a bill's number, in any script. Those are the marks that Unicode calls
  alphabetic, which include Hindi's anusvara, and also Thai's maitaikhu. Other combining marks don't
  count, unless they make one character with their letter, as in é. So numbers that differ only in a
  virama, a nukta or a Thai tone mark are one bill.
- A bill has one customer, who alone can claim it, and that can't be its own vendor.
- A portion's amount and a rulebook are never edited. A wrong portion is withdrawn and entered again.
- Only its customer corrects a bill, and only its number, description and amount. The old number can
  then be recorded. A changed number is judged as a new bill's is, against the vendor's other bills.
  So one of an older build's matching pair can keep its number exactly, but can't retype it.
- A bill's number, description and amount are all part of a production's paperwork. So a bill in a
  certified production can't be raised, even for another production that needs it.
- A correction gets 409 if the amount is less than what's claimed (rule 2), or if it changes anything
  while a portion of the bill is in a certified production (rules 6 and 9) or one under review (rule
  14). One that changes nothing always gets 204.
- While a limit or a strike stands on a portion of a bill, its number can't change beyond case and
  punctuation (409, rule 18). Zeros and breaks between digits have to stay too, since INV-1042 can be
  retyped in two steps as INV-010-42, which is another number.
- Nor can that bill's amount rise, even back to what it was. It can still fall as far as what's claimed,
  and what's unclaimed can still be claimed. A lift ends both holds, and a ruling that's only above or
  beneath the bill's portions holds nothing.
- A struck vendor may still withdraw a cost that has no ruling on it or beneath it, since that
  supplier may be honest. To keep such a bill claimed, an auditor strikes its portion too.
- The record of a ruling keeps the number that its bill had at the time.
- A vendor accounts for each portion of its bill separately, so nothing is prorated. A new statement
  replaces the last one.
- Only staff say where a vendor is. A correction reaches every production that isn't certified.
- A report's `revision` stands for its production's portions, their bills' numbers, descriptions and
  amounts, their statements with their evidence, their vendors' locations, and their standing rulings
  with their reasons. Certifying gets 400 without one, and 409 if any of those differs now, whatever
  the total. Work on another production doesn't count, nor does a review, and nor does a bill, a
  statement, a location or a ruling that was changed and put back. Only the commission sees a revision.
- Any auditor can end a review or replace a ruling, whoever made it. A review leaves no record.
- A lift needs a reason too. Like a name, a reason can't be only spaces.
- A vendor beneath a struck portion isn't shown that strike, and can go on filing.
- A production can be certified with gaps still in it, and can't be reopened.
- Everyone can see the vendors and the rulebooks. A bill and its portions are seen by its vendor, its
  customer and the commission, and a statement only by its vendor and the commission.
- Auditors and staff can't record bills, claim portions or file statements.
- A page of invoices, of costs or of a path takes a time that depends on the branches that it shows and
  the chain above them, and not on the rest of the production.
- Of two equal gaps, the older comes first.
- All money is in one currency. A bill is for at most 100,000,000,000 cents, and a production has at
  most 100,000 portions. A name, a description or evidence has up to 200 characters, and a bill's
  number up to 60.

## Known limits
- A limit is only on own work. Outside a review, the vendor can restate the rest as markup or attach
  a supplier's bill for it, and that's judged as usual.
- A ruling doesn't name the report that it's based on. Outside a review, a bill can be renumbered just
  before it's ruled on, and its old number recorded again. One that's only beneath a strike always can.
- A customer may infer a ruling from a withdrawal or a correction that's refused, or from its totals,
  which can show a limit's exact amount.
- The allowance may cover an outside bill that was never attached. The commission can set it to zero.
- Any business can record a vendor's number first, which shuts out the real customer. Staff settle
  that by removing the bill, which they can't do once it's in a certified production.
- A vendor that really has both 12-1 and 121, 1-23-4 and 12-34, or 7 and 007, has the second refused.
- Look-alike letters, the digits of different scripts and Greek capitals without their accents make
  different bills, so an auditor has to spot those. Likewise 2027-0042 and 202742, 12-34 and １２ー３４,
  Nº 77 and N° 77, or INV-79 and #79.
- A vendor that's registered twice has two sets of bill numbers, so one bill can be claimed under each.
- The report ranks portions, so a large undocumented bill that's claimed in small ones can drop out.
- There are no quotas. A vendor at any depth can use up a production's 100,000 portions, and nobody
  can then add one until that branch is withdrawn. Nothing limits a business's bills either.
- A change to tens of thousands of portions can keep getting 503 while others file in its production.
- A vendor can hold off a review, and slow everyone down, by repeating a large withdrawal that's
  refused. One very large withdrawal can slow other productions too.
- An older build that's left running can certify struck money, and that can't be undone.
- Staff can certify in an auditor's name, by issuing its token. They can also add a spare staff account,
  which still works once their own token is ended.

These show in spite of rule 7:
- A producer's totals can give away a margin. If its only vendor is local and has no suppliers, the
  excluded total is exactly that vendor's markup, and watching the totals move can tell as much in a
  larger production.
- A business that guesses a vendor's bill number learns whether it's recorded, from the 409, though
  not by whom or for how much.
- Ids count up, so they tell how many bills and portions everyone has added, and a refusal tells when
  a production has reached its limit of portions.
- Staff can act as any business, by issuing its token and keeping it. That ends the business's own
  token, but the paperwork doesn't record who filed it.

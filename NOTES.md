# Notes

## Open questions
None.

## Rules that must always hold
1. Every claimed cent is qualifying, excluded or undocumented, and only one of them.
2. A supplier's bill is never claimed beyond its value, across all productions.
3. Money passed to an outside vendor qualifies only where that vendor documents local spending
   beneath it. This is about money that the paperwork shows going outside.
4. No vendor accounts for more money than it was paid.
5. Auditors are shown the largest gaps in the paperwork first.
6. A certified production's figures never change, and the bills behind them stay claimed.
7. Nobody but the commission sees another business's suppliers or margins, and nobody files
   paperwork for another business. README.md has the exceptions, as its known limits on privacy.
8. However many vendors a job passes through, all the markup that qualifies in a branch is at most
   the cap's share of what its top vendor paid suppliers, less any of that money that's struck. Only
   productions that were certified before the cap was shared are exempt.
9. A certificate covers exactly the paperwork and standing rulings of the report that it names.
10. Whatever a business files, nothing in a struck branch qualifies, and no more of a portion's own
    work qualifies than its limit.
11. Limiting or striking a portion that had no standing ruling never raises what qualifies in any
    branch or production.
12. Nobody withdraws a portion while a ruling stands on it or anywhere beneath it, so a struck
    portion's bill stays claimed.
13. The record of a ruling never changes or disappears.
14. No business changes a production's paperwork while it's under review.
15. Only the commission and the portion's own vendor see a ruling's reason or limit.
16. Correcting a bill loses nobody's paperwork and changes no production's total, and a refused
    correction changes nothing. While a ruling stands on a portion of the bill, no correction frees
    its number or leaves more of it to claim.
17. A portion has the same figures in every list as in its production's report.

## Other rules
### Money
- Markup is capped against all the suppliers' bills that the vendor attached, wherever those suppliers
  are, since a local vendor's markup stays in the region either way. Markup that qualifies beneath an
  outside vendor still comes off the caps above it, and markup that's excluded uses up nothing.
- A vendor accounts for each portion of its bill separately, so nothing is prorated. A new statement
  replaces the last one.
- A portion's amount and a rulebook are never edited. A wrong portion is withdrawn and entered again.
- A corrected location reaches every production that isn't certified.

### Bills
- A bill has one customer, who says what it's worth and alone can claim it, and that can't be its own
  vendor. The service holds references and not scans, so auditors check a bill against the paper.
- A bill is known by its vendor and its number, whoever records it, and a second recording gets 409.
  Two numbers match if they're the same in all that counts:
  - Letters count, without their case. i, ı, I and İ are all one letter, so an accent counts the same
    on any of them.
  - Every character that Unicode calls a number counts. One that's a way to write digits or letters is
    those, so ① is 1 and Ⅷ is VIII. Any other that isn't a decimal digit, such as 〇 or ❶, counts as
    a letter does.
  - Vowel signs count, in any script. Those are the marks that Unicode calls alphabetic, which include
    Hindi's anusvara, and also Thai's maitaikhu. Other combining marks, such as a virama, a nukta or a
    Thai tone mark, only count if they make one character with their letter, as in é.
  - Spaces and punctuation don't count, except that moving a break between digits makes another
    number. So 1-23 isn't 12-3, but 123 is the same as either.
  - The zeros that lead a run of digits don't count, in any script, if the numbers match break for
    break. A run of nothing but zeros counts as one. So 2027-42 is 2027-0042, but 202742 isn't.
  - Stored bills are matched in the same way, but a pair that an older build stored stays.
- Correcting a bill follows README.md, and also these:
  - A correction that changes nothing always gets 204.
  - A changed number is judged as a new bill's is, and the old one can then be recorded. So one of an
    older build's matching pair can keep its number exactly, but can't retype it.
  - A ruling holds the number's zeros and breaks too, since INV-1042 can be retyped in two steps as
    INV-010-42, which is another number. It stops the amount from rising even back to what it was,
    but what's unclaimed can still be claimed. A ruling that's only above or beneath the bill's
    portions holds nothing.

### Reviews, rulings and certificates
- Any auditor can end a review or replace a ruling, whoever made it. A review leaves no record.
- The record of a ruling keeps the number that its bill had at the time.
- A vendor beneath a struck portion isn't shown that strike, and can go on filing. A cost there can be
  withdrawn if it has no ruling on it or beneath it, since that supplier may be honest. To keep such a
  bill claimed, an auditor strikes its portion too.
- A report's `revision` stands for its production's portions, their bills' numbers, descriptions and
  amounts, their statements with their evidence, their vendors' locations, and their standing rulings
  with their reasons. Certifying gets 400 without one, and 409 if any of those differs now, whatever
  the total. Work on another production doesn't count, nor does a review, and nor does a bill, a
  statement, a location or a ruling that was changed and put back.

### Who sees what
- Everyone can see the vendors and the rulebooks. A bill and its portions are seen by its vendor, its
  customer and the commission, a statement only by its vendor and the commission, and a revision only
  by the commission.

### Sizes
- All money is in one currency, and a bill is for at most 100,000,000,000 cents.
- A name, a description, a reason or evidence has up to 200 characters, and can't be only spaces. A
  bill's number has up to 60.

# Notes

## Open questions
- **Should a record that records no change earn points?** It does, if its `former_name` is missing
  or is the same name. With the sample policy, a driving licence and six such deed polls are enough.
  A policy can stop this with 0 points or `max_counted`. The alternative is never to count them.
- **Can a type be both a record and an ordinary document?** It counts as both, but is asked for only
  to link a name, since nothing says whether everybody could bring one. So if passports prove
  `name_change`, a customer may be sent for three papers where one passport would do, and a policy
  that needs passports is refused. The alternative is a field in the policy that says so.
- **Should the search for sets give up at some point?** It doesn't, so that the sets are always the
  shortest. Papers in very many unlinked names can exhaust the machine: 21 papers in 21 names took
  over 2 GB under a policy that was made to show it. The alternative is to send such a case to a
  person, or to list sets that may be longer.
- **How alike do two spellings have to be?** "P.O. Box" isn't "PO Box", "LS1 4AB" isn't "LS14AB",
  and a name isn't the same without its accents or in full-width letters. These customers are asked
  for more. Matching them would also match some names that differ, such as Ann Aston and Anna Ston.
- **Should two entries that differ only in their ids go to a person?** They count as two papers,
  even if one id has O for 0, or a Cyrillic letter for a Latin one. The alternative would also stop
  two real bills that were issued on one day.
- **Should another address send the case to a person?** People move, so it doesn't. The document
  keeps its points, doesn't prove the address, and is marked in the report.
- **Do two different documents of one type both count?** They do, unless the policy sets
  `max_counted` for that type.
- **Must the records in a chain be dated in order?** No, since a certificate may be reissued long
  after the change that it records.
- **Is a record that leads away from the customer's stated name a contradiction?** No, since people
  go back to an earlier name without papers. The record just doesn't count.
- **Should a paper that's about to run out be replaced as well?** The sets to bring back are worked
  out for today, so a customer who returns after one of their papers has run out may be short again.

## Rules that must always hold
1. Nobody is accepted unless their documents establish name, birth date and address, and reach the
   points that the organization requires. Anybody whose documents do, without contradiction, is.
2. A document in a former name counts only when an unbroken chain of accepted records leads to the
   current name.
3. Each document's points count once.
4. Conflicting birth dates always send the case to a person, whatever the total.
5. A document that has expired, is too old or is of a type that isn't accepted never counts.
6. A customer who comes back with any one of the listed sets has enough.
7. Nobody is asked for a document that they could do without, and the shortest set comes first.

## Other rules
- Names, addresses and type names match if they have the same words, regardless of case and the
  shape of an apostrophe. Any spaces, commas, full stops and hyphens may stand between the words.
  Accents, initials, abbreviations, word order and where a word ends all matter.
- I, i and the Turkish İ and ı are one letter, so that Yılmaz matches YILMAZ.
- A minus sign or a full-width hyphen, comma or full stop counts as the ordinary one. A backtick, a
  lone acute accent or a prime counts as an apostrophe.
- Only the letters and digits of an id count, whatever their case, width or accents, and a digit is
  the same in any script. An id that has neither is refused. Entries with one id are one paper, even
  if their types differ, so two certificates that are both number 77 go to a person.
- A case also goes to a person if two entries for one paper differ, if the customer's birth is in
  the future, or if a document was issued in the future or before that birth, or expires before its
  issue.
- Contradictions are looked for in every document, including those that wouldn't count.
- A referral shows no points and asks for no documents.
- A document is valid on its expiry date and on the last day of its age limit. A limit in months or
  years that ends in a shorter month ends on that month's last day.
- A document proves a birth date or an address only if it shows the customer's.
- A record of a change of name has to be valid like any document, and earns its type's points.
- A document past its type's `max_counted` earns no points, but still proves facts and links names.
  The points go first to the documents that are relied on, and then to the earliest entries.
- The accepted set is found by leaving out the weakest documents first. It has none to spare, but
  may not be the smallest there is.
- A record is asked for only from a name at which the customer's records stop, and is counted as one
  document. Records to any name that's already linked will do.
- If every listed set needs such a record, the shortest set that doesn't is listed as well.
- A policy is refused if it lists a type twice, or can't be met without records of a change of name.
- Points run from 0 to 1,000,000, and age limits and counts from 1 to 1,000,000.

# Notes

## Open questions
- Does "no record is asked for only to earn points" speak of names, or of each set? It's taken to
  say which names a record may be asked from. A record from such a name can then be in any set that
  needs it, even one in which it adds only its own points.
- Can a name have two suffixes, as in "Robert Smith, Jr., III"? Only the last word is taken as one,
  as the rule is written. So the "Jr" there is misread as an unlisted suffix would be.

## Rules that must always hold
1. Nobody is accepted unless their documents establish name, birth date and address, and reach the
   points that the organization requires. Anybody whose documents do, without contradiction, is.
2. A document in a former name counts only when an unbroken chain of accepted records leads to the
   current name.
3. Each document's points count once.
4. Conflicting birth dates always send the case to a person, whatever the total.
5. A document that has expired, is too old or is of a type that isn't accepted never counts.
6. A customer who comes back with any one of the listed sets has enough.
7. Nobody is asked for a document that they could do without, and the shortest set that may be asked
   for comes first.
8. A record that records no change of name never helps anybody to be accepted. Unless it shares an
   id with another entry or contradicts something, the decision, the points and the documents asked
   for are the same as without it.
9. Nobody is accepted on short forms alone. Some paper that's relied on proves the name, and shows
   in full the current name or one that the relied-on records link to it.
10. Under a policy without `spelling` or `short_names`, no name is reordered, no word is dropped,
    replaced or joined, and no short form counts or is remarked on.
11. A customer is asked for a type that she can't bring only if no set would do without one, and
    then the report says so.
12. An application with an empty `cannot_bring` gets exactly the answer that it would without one.
13. Names that differ in their listed suffix, or in having one, never match, in full or short.
14. Ids with the same letters and digits are one paper. Dropping zeros never makes them two.

## Other rules
- Names, addresses and type names match if they have the same words, regardless of case and the
  shape of an apostrophe. Any spaces, commas, full stops and hyphens may stand between the words.
  Accents, initials, abbreviations, word order and where a word ends all matter. So "P.O. Box" isn't
  "PO Box", "LS1 4AB" isn't "LS14AB", and a name isn't the same in full-width letters. A policy's
  `spelling` and `short_names` relax this as README.md says, and work on these same words.
- A title or a suffix may be listed twice, and a group of address words may be empty. An address
  word is refused even if it's listed twice in one group.
- A listed last word is a suffix even without `surname_first`, and even if it's really the surname,
  as in "Naomi Ii".
- Under `join_postcodes`, words are joined anywhere in the address, and several may be joined in a
  row. Letters and digits of any script count, and a letter with its accents is one character.
- A word's first letter keeps its accents, so Émile's is É and not E. Anything before it that isn't
  a letter, such as an apostrophe or a bracket, is passed over.
- A short form of a former name that's linked counts even if only a record shows that name.
- I, i and the Turkish İ and ı are one letter, so that Yılmaz matches YILMAZ.
- A minus sign or a full-width hyphen, comma or full stop counts as the ordinary one. A backtick, a
  lone acute accent or a prime counts as an apostrophe.
- Only the letters and digits of an id count, whatever their case, width or accents, and a digit is
  the same in any script. An id that has neither is refused. Entries with one id are one paper, even
  if their types differ, so two certificates that are number 77 and 077 go to a person.
- Entries whose ids differ are two papers, even if one has O for 0 and all else is the same.
- A case also goes to a person if two entries for one paper differ, if the customer's birth is in
  the future, or if a document was issued in the future or before that birth, or expires before its
  issue.
- Contradictions are looked for in every document, including those that wouldn't count.
- Another address doesn't send the case to a person. The document keeps its points, doesn't prove
  the address, and is marked in the report.
- A record that leads away from the customer's stated name is no contradiction.
- A referral shows no points and asks for no documents.
- A document is valid on its expiry date and on the last day of its age limit. A limit in months or
  years that ends in a shorter month ends on that month's last day.
- A document proves a birth date or an address only if it shows the customer's.
- Every type that proves `name_change` is a record, whatever else it proves. No type is both a
  record and an ordinary document.
- A record has to be valid like any document, and needs a `former_name` that doesn't match its own
  `name`. It then earns its type's points, even if no other paper is in the former name.
- A record from "Ann Brown" to "Ann Marie Brown" is a change of name.
- A record without such a former name earns no points, proves no fact, takes no place under
  `max_counted` and is never relied on. Nobody is asked for a record to link it.
- The reason given for it is that it records no change of name, even if its name isn't linked. A
  repeated, expired or too old entry keeps that reason.
- A `former_name` on a type that isn't a record links nothing, and doesn't stop the paper counting.
- The records in a chain needn't be dated in order.
- Two papers of one type both count, within `max_counted`.
- A document past its type's `max_counted` earns no points, but still proves facts and links names.
  The points go first to the documents that are relied on, and then to the earliest entries.
- The accepted set is found by leaving out the weakest documents first. It has none to spare, but
  may not be the smallest there is.
- A record is asked for only from a name at which the customer's records stop, and is counted as one
  document. Records to any name that's already linked will do.
- A record that's asked for brings in the short forms of each name that it links. A paper that
  counts as a short form counts in full once a record links its own name, and earns nothing more.
- No record is asked for from a short form whose papers all count already, even if it would prove
  the name.
- One fuller name is enough to cover a short form, even if another wouldn't. In deciding that, only
  the papers in hand are taken to prove the name, and not a new record whose type proves it too.
- If every listed set needs a record, the shortest set that doesn't is listed as well, if there's
  one that the customer can bring.
- "No set would do" speaks of the sets that may be asked for. A record that wouldn't be asked for,
  such as one that only earns points, may still get her accepted if she brings it.
- The search for sets is exact, and never gives up.
- The sets to bring back are worked out for the day of the check, so a customer who returns after
  one of their papers has run out may be short again.
- The report asks for "another" paper of a type if one was presented, even one that didn't count.
- A policy is refused if it lists a type twice, or can't be met without records of a change of name.
- Points run from 0 to 1,000,000, and age limits and counts from 1 to 1,000,000.

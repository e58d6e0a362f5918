# Notes

## Rules that must always hold
1. Nobody is accepted unless their documents establish name, birth date and address, and reach the
   points that the organization requires. Anybody whose documents do, without contradiction, is.
2. A document in a former name counts only when an unbroken chain of accepted records leads to the
   current name.
3. Each document's points count once. Ids with the same letters and digits are one paper, and
   dropping zeros never makes them two.
4. Conflicting birth dates always send the case to a person, whatever the total.
5. A document never counts if it has expired, is too old or is of a type that isn't accepted.
6. A record that records no change of name never helps. Unless it shares an id with another entry or
   contradicts something, the decision, the points and the documents asked for are the same as
   without it.
7. Nobody is accepted on short forms alone. Some paper that's relied on proves the name, and shows
   in full the current name or one that the relied-on records link to it.
8. Names that differ in their listed suffix, or in having one, never match, in full or short.
9. A customer who comes back that day with any one of the listed sets has enough.
10. Nobody is asked for a document that they could do without, and the shortest set that may be
    asked for comes first.
11. A customer is asked for a type that she can't bring only if no set would do without one, and
    then the report says so.

## Other rules
These are the ones that neither SPEC.md nor README.md gives.

**Matching**
- Names, addresses and type names match if they have the same words, in any case. Any spaces,
  commas, full stops and hyphens may stand between the words. Accents, initials, abbreviations, word
  order and where a word ends all matter. So "P.O. Box" isn't "PO Box", and a name isn't the same in
  full-width letters. A policy's `spelling` and `short_names` work on these same words.
- A minus sign or a full-width hyphen, comma or full stop is the ordinary one. An apostrophe may
  have any shape, or be typed as a backtick, a lone acute accent or a prime. I, i and the Turkish İ
  and ı are one letter, so that Yılmaz matches YILMAZ.
- A listed last word is a suffix even without `surname_first`, and even if it's really the surname,
  as in "Naomi Ii".
- Under `join_postcodes`, words are joined anywhere in the address, and several may be joined in a
  row. Letters and digits of any script count, and a letter with its accents is one character.
- A word's first letter keeps its accents, so Émile's is É and not E. Anything before it that isn't
  a letter, such as an apostrophe or a bracket, is passed over.
- In an id, case, width and accents don't matter, and a digit is the same in any script. An id with
  no letter or digit is refused.

**Referring**
- Contradictions are looked for in every document, including those that wouldn't count.
- Entries with one id are one paper even if their types differ, so two certificates that are number
  77 and 077 go to a person.
- A record that leads away from the customer's stated name is no contradiction.
- A referral shows no points and asks for no documents.

**Counting**
- A document is valid on its expiry date and on the last day of its age limit. A limit in months or
  years that ends in a shorter month ends on that month's last day.
- A document proves a birth date or an address only if it shows the customer's. One with another
  address keeps its points, is marked in the report, and doesn't send the case to a person.
- A valid record earns its type's points, even if no other paper is in the former name. The records
  in a chain needn't be dated in order.
- A record from "Ann Brown" to "Ann Marie Brown" is a change of name. A paper that counted as a
  short form then counts in full, and earns nothing more.
- A short form of a linked name counts even if only a record shows that name.
- A `former_name` on a type that isn't a record links nothing, and doesn't stop the paper counting.
- A record that records no change of name is reported as that, even if its name isn't linked. But a
  repeated, expired or too old entry keeps that reason.
- A document past its type's `max_counted` still proves facts. The type's points go first to the
  documents that are relied on, and then to the earliest entries.
- The accepted set is found by leaving out the weakest documents first, so it may not be the
  smallest there is.

**Asking for more**
- A record that's asked for is counted as one document, and brings in the short forms of each name
  that it links. A record to any name that's already linked will do in its place.
- A record from a gap may be in any set that needs it, even one in which it adds only its own
  points.
- One fuller name is enough to cover a short form, even if another wouldn't. In deciding that, only
  the papers in hand are taken to prove the name, and not a new record whose type proves it too.
- The report asks for "another" paper of a type if one was presented, even one that didn't count.

**Policies**
- Points run from 0 to 1,000,000, and age limits and counts from 1 to 1,000,000.
- A title or a suffix may be listed twice, and a group of address words may be empty. An address
  word is refused even if it's listed twice in one group.

# Proof of Identity Checklist

Decides whether a customer's documents together establish name, birth date and address, following
changes of name. It's a library, with a small command that drives it. The answer is one of these:

| Answer | Exit code | What comes with it |
|-|-|-|
| Accepted | 0 | A set of documents to rely on, with none to spare |
| Not enough | 1 | The shortest sets of further documents that would do |
| Refer to a person | 3 | The details that contradict each other |

Bad input, or a report that couldn't be written, exits with 2.

## The command

    stet build -o tmp/identity-checklist
    tmp/identity-checklist examples/policy.json examples/broken-chain.json --today 2027-01-06

prints

    NOT ENOUGH with 25 of 100 points. Not yet proved: name, birth date.

    Also bring any one of these sets, in date and with current details:
      1. another marriage certificate that links Ann Jones to Ann Brown
      2. deed poll that links Ann Jones to Ann Brown
      3. another passport (at most 10 years old) + birth certificate
      4. another passport (at most 10 years old) + driving licence
      5. another passport (at most 10 years old) + another utility bill (at most 3 months old)

    Presented:
      passport PA1234: not counted, since no chain of records leads from ANN SMITH to Ann Brown
      marriage certificate MC77: not counted, since no chain of records leads from Ann Jones to Ann Brown
      utility bill GAS-0912: 25 points; proves address
      bank statement ST-58: not counted, since it's too old

examples/accepted.json is the same customer with the missing record. The application may be `-`,
for standard input. `--today` defaults to the local date, and `--alternatives N` lists N sets in
place of 5.

## The input
Both files are JSON, and a field that isn't listed here is refused. Dates are like `2027-01-06`.

**A policy** has `required_points`, `document_types` and an optional `spelling`. Each type has:
- `name` and `points`
- `proves`: any of `name`, `birth_date`, `address` and `name_change`. The last makes the type a
  record of a change of name, whatever else it proves. A record counts only if it has a
  `former_name` that doesn't match its own `name`, and is asked for only to link a name. So a type
  is never both a record and an ordinary document. To take a paper in both roles, list two types,
  such as "birth certificate" and "amended birth certificate". Each type has its own `max_counted`,
  so a customer with one of each earns the points of both.
- `max_age` (optional): the time since issue, as `{"days": 90}`, `{"months": 3}` or `{"years": 10}`
- `max_counted` (optional): how many documents of the type earn points. Set it to 1 for what people
  have only one of, or they may be asked for two. Set it on every record too, as the samples do:
  anybody can draw up a deed poll, and without a limit enough of them make up the points. A record
  that's over the limit still links names.
- `short_names` (optional): if true, a paper counts in a short form of the name, as described below.
  A record can't have this.

**An application** has a `customer`, with `name`, `birth_date` and `address`, its `documents`, and
an optional `cannot_bring`. Each document has:
- `id`: what tells this paper from any other, such as its serial number. Only its letters and digits
  count. Of those, zeros at the start of a run of digits don't, though a run of only zeros keeps
  one. So GAS-0912 is gas912, but 12-034 is 12034 and not 12-34. Don't use an account number that
  several bills share. Entries whose ids differ are two papers, even by O for 0, so a paper that's
  entered again with a mistyped id can count twice.
- `type`, `name` and `issued`
- `birth_date`, `address` and `expires`, if it shows them
- `former_name`, if it records a change of name. Its `name` is then the new one.

## What a customer can't bring
`cannot_bring` is a list of type names, such as `["passport"]`. No set then asks for those types,
and `--alternatives` counts the sets that are left. A paper of such a type that's been presented
still counts. A name that the policy doesn't list is ignored, and a blank one is refused.

If no set is left, the sets are those that she'd get without the list, under this line:

    No set would do without a type that the customer can't bring. Any one of these would, in date and with current details:

## Names and addresses as they're printed
Case and most punctuation never matter. Beyond that, the policy chooses which differences to accept.
examples/policy.json accepts none, and examples/policy-as-printed.json uses all of these.

**`spelling`** may have:
- `surname_first`: if true, a name with exactly one comma is read with the part before it last.
- `titles`: words that are then dropped from the front of a name, while more than two words remain.
- `suffixes`: words such as "Jr". If a name's last word is listed, it stays last when the name is
  reordered, and a comma just before it is ignored. After any reordering, a listed last word is one
  word with the surname before it, for titles and short forms. So it's never dropped: "Robert Smith"
  may be the father of "Robert Smith Jr", and the two don't match, in full or short.
- `address_words`: groups of words that are the same in an address, such as `["Street", "St"]`.
- `join_postcodes`: if true, a word of an address is joined to the one before if each has both a
  letter and a digit, and it has exactly three characters, as the second half of a British or
  Canadian postcode does. So "LS1 4AB" is "LS14AB". Other postcodes aren't joined, and other words
  of that shape are: "Apt B12, 3rd St" is "Apt B123rd St".

These apply wherever names or addresses are compared, including both ends of a record and entries
with one id, but not to the names of types. Reports show everything as typed. Each title, suffix or
address word has to be one word without digits, and no address word may be listed twice.

`surname_first` misreads a comma before a suffix that isn't listed. "Robert Smith, Esq." becomes
"Esq Robert Smith", so his own papers may not count, and a bill for "Mrs E Smith" does. List every
suffix that you expect. A name has only one, so the first of two is misread in the same way.

**A short form** has the same last word as the full name, and the same first word or its first
letter. Any middle words are some of the full name's, in order, each whole or as its first letter.
So "A Brown" and "Ann M Brown" are short forms of "Ann Marie Brown", and "Marie Brown" isn't.
- A paper of a type with `short_names` counts in a short form of the current name, or of a former
  name that's linked. It earns points and proves birth date and address, but never the name.
- Records join only by the same name, and two entries with one id, one full and one short, differ.
- A fuller name isn't a short form. If a paper fails for that reason, and some type has
  `short_names`, its line ends "check the customer's full name".
- No record is asked for from a name whose papers all count already, or would all count as short
  forms through a record from a fuller name that could be asked for. But a fuller name doesn't cover
  a shorter one if a record from the shorter would make a paper in hand prove the customer's name,
  no paper proves it yet, and none would with a record from the fuller name.

Short forms have limits. The last word is taken as the surname, so "Ann Brown" is a short form of
"Ann Smith-Brown". And a short form doesn't tell people apart: a bill for "Mr A Brown" counts for
Ann Brown, though it may be somebody else's.

## The library
It uses no files and no clock. Add it to a project with `stet add DIR acme/identity_checklist`,
where DIR is this folder and the scope is your own. identity_checklist.stet lists what it offers.

```stet
import json
import time { Date }
import acme/identity_checklist { Application, Policy, decide }

pub fn next_step(policy_json: [u8], application_json: [u8], today: Date) -> Text {
  policy = json.decode_strict<Policy>(policy_json)
  application = json.decode_strict<Application>(application_json)
  match decide(policy, application, today) {
    :accepted(selection) => "copy {selection.documents.size} documents"
    :incomplete(shortfall) => "offer {shortfall.alternatives.size} ways to finish"
    :referred(_) => "call a supervisor"
  }
}
```

Given the decision, `explain` says what each entry contributed, and `report` writes the text above.
A record that records no change of name has the status `:invalid(:no_name_change)`. For a paper that
counts, its credit's `name_form` is `:current`, `:former` or `:short`. A finding's `has_fuller_name`
says that the customer's full name should be checked. A shortfall's `needs_unavailable_type` says
that no set would do without a type in `cannot_bring`.

## What's proved
These hold for every policy, application, date and limit for which `decide` returns. Most claims are
at the top of `decide` in src/checklist.stet, and the reasoning is in src/proofs.

A paper is *valid* if its type is accepted, it's in date and within its type's age limit and, if
it's a record, it records a change of name. A name is *linked* if an unbroken chain of valid records
leads from it to the current name. Names and addresses are compared under the policy's spelling.

**Referring**
- Conflicting birth dates, between two documents or with the customer's own, always send the case to
  a person.
- So do two entries with one id that differ in any detail, and impossible dates: a birth or an issue
  in the future, an issue before the birth, or an expiry before the issue. Nothing else does.

**Accepting**
- The documents that a customer is accepted on were all presented, are valid, and have different
  ids.
- Those documents alone reach the required points and prove name, birth date and address, and none
  of them could be left out.
- One in a former name counts only if the records among those documents link that name. One in a
  short form counts only if its type allows that, and the full name is the current one or is linked
  in the same way.
- Nobody is accepted on short forms alone. One of those documents is of a type that proves the name,
  and shows in full the current name or one that's linked in that way.
- Each document has one type and counts once, within that type's limit. An accepted set never earns
  more than its papers are worth one by one.
- A customer whose valid documents are enough, all together or in any selection, is never sent away
  for more.
- The points that `decide` gives, and the facts that it calls missing, are exactly right.
- A record that records no change of name never helps. Unless the case goes to a person, the
  decision, the points and the documents relied on or asked for are the same as without it.

**Asking for more**
- At least one set is listed. If a set without a record would do, and the customer can bring it, a
  set without a record is listed.
- A customer who comes back that day with the same papers and any one listed set is accepted. The
  new papers have to be as asked: in date, in the current name, with ids of their own, and showing
  the birth date or address that their type proves. They mustn't be older than the customer, or
  show another birth date.
- Only the policy's own types are asked for. A record always comes with the name that it has to
  link, which is never the current one.
- No listed set has a document that the customer could do without.
- The sets come shortest first, and nothing shorter that she can bring would do. Likewise, no set
  without a record that she can bring would do with fewer papers than the first such set listed.

**What a customer can't bring**
- She's asked for a type that she can't bring only if no set would do without one, and then
  `needs_unavailable_type` is set. That the report says so is only tested.
- When it's set, the sets are those that she'd get without the list. It's never set if the list
  names none of the policy's types.
- The list never changes which of the three answers she gets, her points, the facts that are missing
  or the documents that she's accepted on.

**Which sets are considered**

"Shortest" and "no set would do" speak only of sets of papers in the current name, with at most one
record from each *gap* and no other record. A gap is an unlinked name at which her records stop.
- A record from a gap would make a paper count that doesn't yet. A name isn't a gap if all such
  papers would count as short forms through another gap, unless no paper proves the name yet, one
  would with this gap's record, and none would with the other's.
- Each valid paper that doesn't count would with a record from some gap, if only as a short form.
- If no paper proves the name yet, and one that doesn't count is of a type that does, then a record
  from some gap would both make it count and get the name proved.

So a record that isn't considered may finish the case with fewer papers, or even after "No set would
do". It may be one that only earns points. Or it may be one from "Ann Brown", the name on a
licence that counts already as a short form.

**Explaining**
- `explain` says that an entry counts exactly when it's valid, isn't a repeat, and is in the current
  name, a linked one, or a short form of either that its type allows. It's right about which of
  those it is, and about the facts that the entry proves.
- Such an entry is shown with its type's points, or with none if it's marked as over the limit. It's
  marked only if more papers of the type count than the limit allows. That the right number are
  marked is only tested.
- An unlinked entry has `has_fuller_name` exactly when the customer's name is a short form of the
  one on it, and some type has `short_names`.

**Where the proofs stop**

They start from values that have been read, and end at the decision, before it's put into words.
They take as given which names, addresses, ids and type names match, and which names are short forms
of which. They tell papers apart only by id, so a paper that's entered under two ids can count
twice. They don't show that `decide` finishes or never panics, and they say nothing of a later day,
when a paper may have run out.

## What's checked at run time
Each policy is checked as it's read or built: its numbers are in range, no type is listed twice, and
it can be met without records. The last two checks are proved to test just that. Its titles,
suffixes, address words and `short_names` are checked then too.

## What's only tested
- Against a slow model, on generated cases with several spellings, age limits and types that can't
  be brought: the list has as many sets as its limit allows, with none repeated or skipped, and the
  extra set is added only when it's needed. The points of the entries in `explain` add up to the
  total.
- Against that model, on generated papers whose names shorten one another: which names are gaps.
- On generated cases: which reason a referral gives, and that the papers that are relied on are
  shown with the points that they were accepted with.
- On generated text: a policy without `spelling` leaves each name and address as it was.
- Against a slow model, on every name of up to five words from a small set: which are short forms.
- On 40 names, printed in drawn ways with titles, commas and suffixes: whose bill counts for whom.
  Names that differ in their listed suffix, or in having one, never match, in full or short.
- On generated ids: padding a number with zeros changes no id, and another number does.
- On generated addresses: a space between letters and digits is ignored only where `join_postcodes`
  says, and moving it makes another address.
- On every Unicode character: a letter matches its other case, and neither punctuation nor another
  form of a letter or a digit changes an id.
- By examples: which spellings of a name, an address or an id are the same, why a paper didn't
  count, that the weakest documents are left out first, and that a record to a name that's already
  linked does as well as the one that was asked for. So are reading the files, the report, the exit
  codes, and the functions in identity_checklist.stet, which only pass each call on. So is that an
  empty `cannot_bring`, or one of unlisted names, gives the same report as none.
- For size: 2,000 documents, a chain of 500 records and a policy of 300 types each take under a
  second, as do 200 short forms on a chain of 200 records. The search for the shortest sets is
  exact, so it has no limit on its time or memory. Papers in very many unlinked names can exhaust
  the machine: 21 papers in 21 names took over 2 GB under a policy that was made to show it.
  `cannot_bring` can bring this about too, by leaving out the short sets that would end the search.
  Under the samples' limit on records, 50 licences in 50 names then took over 3 s, and 20 took
  0.03 s. A chain's time grows with the cube of its length.

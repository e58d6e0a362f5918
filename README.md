# Proof of Identity Checklist

This program tells the staff at a counter whether a customer's papers are enough to open an account.
The papers have to earn enough points, and prove her name, birth date and address. If she has
changed her name, it follows her marriage certificates and other *records* of the change. It's a
Stet library, with a small command that drives it.

It gives one of three answers:
- She is **accepted**, on a set of papers with none to spare. The command exits with 0.
- Her papers are **not enough**, and it lists the shortest sets that she could bring back. The
  command exits with 1.
- The case is **referred to a person**, since some details contradict each other. The command exits
  with 3.

The command exits with 2 if its input is bad, or if it couldn't write the report.

## Check a customer
The organization's *policy* says which papers it accepts. This one is examples/policy.json:

```json
{
  "required_points": 100,
  "document_types": [
    {"name": "passport", "points": 70, "proves": ["name", "birth_date"], "max_age": {"years": 10}, "max_counted": 1},
    {"name": "birth certificate", "points": 50, "proves": ["name", "birth_date"], "max_counted": 1},
    {"name": "driving licence", "points": 40, "proves": ["name", "birth_date", "address"], "max_counted": 1},
    {"name": "utility bill", "points": 25, "proves": ["address"], "max_age": {"months": 3}, "max_counted": 2},
    {"name": "bank statement", "points": 20, "proves": ["address"], "max_age": {"days": 90}, "max_counted": 2},
    {"name": "marriage certificate", "points": 10, "proves": ["name_change"], "max_counted": 2},
    {"name": "deed poll", "points": 10, "proves": ["name_change"], "max_counted": 2}
  ]
}
```

An *application* holds the customer's details and her papers. In examples/broken-chain.json, Ann
Brown's passport is in the name Smith, and her only record leads from Smith to Jones:

```json
{
  "customer": {"name": "Ann Brown", "birth_date": "1980-05-17", "address": "1 High St, Leeds"},
  "documents": [
    {"id": "PA1234", "type": "passport", "name": "ANN SMITH", "birth_date": "1980-05-17", "issued": "2018-03-01", "expires": "2028-03-01"},
    {"id": "MC77", "type": "marriage certificate", "former_name": "Ann Smith", "name": "Ann Jones", "issued": "2019-06-15"},
    {"id": "GAS-0912", "type": "utility bill", "name": "Ann Brown", "address": "1 High St., Leeds", "issued": "2026-12-09"},
    {"id": "ST-58", "type": "bank statement", "name": "Ann Brown", "address": "9 Old Rd, York", "issued": "2026-07-01"}
  ]
}
```

Build the command, and run it on the two files:

```sh
stet build -o tmp/identity-checklist
tmp/identity-checklist examples/policy.json examples/broken-chain.json --today 2027-01-06
```

It prints this report:

```text
NOT ENOUGH with 25 of 100 points. Not yet proved: name, birth date.

Also bring any one of these sets, in date and with current details:
  1. another marriage certificate that links Ann Jones to Ann Brown
  2. deed poll that links Ann Jones to Ann Brown
  3. another passport (at most 10 years old) + birth certificate
  4. another passport (at most 10 years old) + driving licence
  5. another passport (at most 10 years old) + another utility bill (at most 3 months old)

Presented:
  passport PA1234: not counted, since no chain of records leads from ANN SMITH to Ann Brown
  marriage certificate MC77: not counted, since no chain of records leads from Ann Jones to Ann Brown
  utility bill GAS-0912: 25 points; proves address
  bank statement ST-58: not counted, since it's too old
```

examples/accepted.json is the same customer with the missing record. The application may be `-`, for
standard input, and `--today` defaults to the local date. `--alternatives N` lists N sets in place
of 5. If those all need a record, one more is listed that doesn't, if she can bring one.

## Call it from Stet
The library uses no files and no clock. Add it with `stet add DIR acme/identity_checklist`, where
DIR is this folder and the scope is your own.

```stet
import json
import time { Date }
import acme/identity_checklist { Application, Policy, decide }

pub fn next_step(policy_json: [u8], application_json: [u8], today: Date) -> Text {
  policy = json.decode_strict<Policy>(policy_json)
  application = json.decode_strict<Application>(application_json)
  match decide(policy, application, today) {
    :accepted(selection) => "copy {selection.documents.size} documents"
    :incomplete(shortfall) => "offer {shortfall.alternatives.size} ways to finish"
    :referred(_) => "call a supervisor"
  }
}
```

Given the decision, `explain` says what each entry contributed, and `report` writes the text above.
A paper that counts has a `name_form` of `:current`, `:former` or `:short`, and one that doesn't has
a reason, such as `:invalid(:no_name_change)`. identity_checklist.stet lists all the types.

## How far to trust it
The decision is proved. Nobody is accepted without enough valid papers, nobody who has enough is
sent away, and conflicting birth dates always go to a person. Each listed set would do, and has no
paper to spare. Reading the files, deciding which names, addresses and ids match, and wording the
report are only tested. [What's proved](#whats-proved) and [What's only tested](#whats-only-tested)
have the full lists.

Know these limits before you rely on it:
- A paper that's entered again with a mistyped id can count twice, even if it only has O for 0.
- Anybody can draw up a deed poll, so enough of them make up the points unless the policy sets
  `max_counted` on its records, as the samples do.
- A policy that takes [names as they're printed](#names-and-addresses-as-theyre-printed) can credit
  a customer with somebody else's papers.
- The search for the shortest sets is exact, so it has no limit on its time or memory. Papers in
  many names that no records link can make it slow, and so can `cannot_bring`, which leaves out the
  short sets that would end it. With six record types and `cannot_bring`, 10 papers in 10 unlinked
  names took 7 s. Under the samples and `cannot_bring`, 50 licences in 50 names took over 3 s. Under
  a policy that was made to show it, 21 papers in 21 names took over 2 GB.
- The time to follow a chain of records grows with the cube of its length.

## The input in full
Both files are JSON, and a field that isn't listed here is refused. Dates are like `2027-01-06`.

**A policy** has `required_points`, `document_types` and an optional `spelling`. It's refused if it
lists a type twice, or can't be met without records. Each type has a `name`, `points` and `proves`,
and may have the other fields here.
- `proves` lists any of `name`, `birth_date`, `address` and `name_change`. The last makes the type a
  record, whatever else it proves, and a record is asked for only to link a name. To take a paper as
  an ordinary document too, list two types, such as "birth certificate" and "amended birth
  certificate". A customer with one of each then earns the points of both.
- `max_age` limits the time since issue, as `{"days": 90}`, `{"months": 3}` or `{"years": 10}`.
- `max_counted` is how many papers of the type earn points. Set it to 1 for what people have only
  one of, or they may be asked for two. A record that's over the limit still links names.
- `short_names`, if true, lets a paper count in a short form of the name. A record can't have it.

**An application** has a `customer`, with `name`, `birth_date` and `address`, and her `documents`.
- Each document has an `id`, a `type`, a `name` and the date that it was `issued`. It has
  `birth_date`, `address` and `expires` if it shows them.
- A record needs a `former_name` that doesn't match its `name`, which is the new one.
- The `id` tells this paper from any other, so use its serial number, and not an account number that
  several bills share. Only its letters and digits matter. Zeros at the start of a run of digits are
  dropped, though a run of only zeros keeps one. So GAS-0912 is gas912, but 12-034 isn't 12-34.

An application may also list type names in `cannot_bring`, such as `["passport"]`. No set then asks
for those types, and `--alternatives` counts the sets that are left. Papers that she has presented
still count. A name that the policy doesn't list is ignored, and a blank one is refused. If no set
is left, she gets the usual sets, and the report says "No set would do without a type that the
customer can't bring".

## Names and addresses as they're printed
Case and most punctuation never matter. Beyond that, the policy chooses which differences to accept.
examples/policy.json accepts none, and examples/policy-as-printed.json uses all of these.

**`spelling`** applies wherever names or addresses are compared, but not to the names of types.
Reports show everything as typed. Each listed word has to be one word without digits, and no address
word may be listed twice.
- `surname_first`, if true, reads a name with exactly one comma with the part before it last.
- `titles` are then dropped from the front of a name, while more than two words remain.
- `suffixes` are words such as "Jr". If a name's last word is listed, it stays last when the name is
  reordered, and a comma just before it is ignored. After any reordering, a listed last word is one
  word with the surname. So "Robert Smith" never matches "Robert Smith Jr", who may be his son.
- `address_words` are groups of words that are the same in an address, such as `["Street", "St"]`.
- `join_postcodes`, if true, joins a word of exactly three characters to the one before, if each has
  both a letter and a digit. So "LS1 4AB" is "LS14AB". That suits only British and Canadian
  postcodes, and it joins other words of that shape too: "Apt B12, 3rd St" is "Apt B123rd St".

List every suffix that you expect, since `surname_first` misreads a comma before one that isn't
listed. "Robert Smith, Esq." becomes "Esq Robert Smith", so his own papers may not count, and a bill
for "Mrs E Smith" does. A name has only one suffix, so the first of two is misread in the same way.

**A short form** has the same last word as the full name, and the same first word or its first
letter. Any middle words are some of the full name's, in order, each whole or as its first letter.
So "A Brown" and "Ann M Brown" are short forms of "Ann Marie Brown", and "Marie Brown" isn't.
- A paper that counts in a short form earns points and proves birth date and address, but never the
  name.
- Records join only by the same name, and two entries with one id, one full and one short, differ.
- A fuller name isn't a short form. If a paper fails for that reason, and some type has
  `short_names`, its line ends "check the customer's full name".
- The last word is taken as the surname, so "Ann Brown" is a short form of "Ann Smith-Brown".
- A short form doesn't tell people apart. A bill for "Mr A Brown" counts for Ann Brown.

## What's proved
These hold for every policy, application, date and limit for which `decide` returns. The name after
each is where to find its claim. Most are at the top of `decide` in src/checklist.stet, under the
same headings, and src/guarantees.stet defines them. The reasoning is in src/proofs.

A paper is *valid* if its type is accepted, it's in date and within its type's age limit and, if
it's a record, it records a change of name. A name is *linked* if it's the current one, or an
unbroken chain of valid records leads from it to the current one. A valid paper *counts* if it's in
a linked name, or in a short form of one and its type has `short_names`.

**Referring**
- Conflicting birth dates, between two papers or with the customer's own, always send the case to a
  person (`has_conflicting_birth_dates`).
- So do two entries with one id that differ in any detail, a birth or an issue in the future, an
  issue before the birth, and an expiry before the issue. Nothing else does (`is_consistent`).

**Accepting**
- The papers that she's accepted on were presented, are valid, and have different ids
  (`was_presented`, `are_all_valid`, `has_distinct_ids`).
- Those papers alone reach the required points and prove name, birth date and address. Only the
  records among them can link a former name (`establishes_identity`).
- None of them could be left out (`has_none_to_spare`).
- Nobody is accepted on short forms alone. One of those papers is of a type that proves the name,
  and is in a name that they link (`shows_name_in_full`).
- Her points are exactly right, with each paper earning once, under one type and within its limit
  (`points_earned`). They're never more than the papers are worth one by one
  (`is_within_face_value`).

**Asking for more**
- A customer whose valid papers are enough, all together or in any selection, is never sent away for
  more (`no_selection_would_do`).
- Her points so far, and the facts that are called missing, are exactly right (`is_standing`).
- At least one set is listed. Unless `cannot_bring` left out one of the policy's types, some set
  needs no record (`has_set_without_record`).
- Each set is enough, and has no paper that she could do without (`sets_are_just_enough`).
- Only the policy's own types are asked for. A record always comes with the name that it has to
  link, which is never the current one (`sets_follow_policy`).
- The sets come shortest first (`are_shortest_first`), and nothing shorter that she can bring would
  do. If she can bring a set without a record that would do, such a set is listed, and none is
  shorter than the first of those (`are_unbeaten`).
- She's asked for a type that she can't bring only if no set would do without one, and then
  `needs_unavailable_type` is set. It's never set if the list names none of the policy's types
  (`respects_cannot_bring`).

**Comparing two decisions,** in the lemmas of src/guarantees.stet
- A customer who comes back that day with the same papers and any one listed set is accepted. The
  new papers have to be as asked: in date, in the current name, with ids of their own, and showing
  the birth date or address that their type proves. They mustn't be older than the customer, or show
  another birth date (`second_visit_is_accepted`).
- A record that records no change of name never helps. Unless the case goes to a person, the whole
  decision is the same as without it (`empty_record_never_helps`).
- `cannot_bring` never changes which answer she gets, her points, the missing facts or the papers
  that she's accepted on. If no set would do, the sets are those that she'd get without the list
  (`cannot_bring_changes_only_the_sets`).

**Which sets are considered,** in the claims of `find_gaps` in src/gaps.stet

"Shortest" and "no set would do" speak only of sets of papers in the current name, with at most one
record from each *gap* and no other record. A gap is an unlinked name at which her records stop.
- A record from a gap would make a paper count that doesn't yet. A name isn't a gap if another gap
  *covers* those papers, so that they'd all count as short forms through it. But it stays a gap if
  no paper proves her name yet, one would with its record, and none would with the other's
  (`is_worth_asking`).
- Each valid paper that doesn't count would with a record from some gap, if only as a short form.
- If no paper proves the name yet, and one that doesn't count is of a type that does, then a record
  from some gap would both make it count and get the name proved.

So a record that isn't considered may finish the case with fewer papers, or even after "No set would
do". It may be one that only earns points. Or it may be one from "Ann Brown", the name on a licence
that counts already as a short form.

**Explaining,** in the claims of `explain` in src/findings.stet
- An entry is shown as counting exactly when it counts and isn't a repeat. Its `name_form` and the
  facts that it proves are right. It's shown with its type's points, or with none if it's marked as
  over the limit, and it's marked only if more papers of the type count than the limit allows
  (`is_truthful`).
- An entry with the status `:name_not_linked` has `has_fuller_name` exactly when the customer's name
  is a short form of the one on it, and some type has `short_names` (`is_fuller`).

**Where the proofs stop**

They start from values that have been read, and end at the decision, before it's put into words.
They take as given which names, addresses, ids and type names match, and which names are short forms
of which. They don't show that `decide` finishes or never panics, and they say nothing of a later
day, when a paper may have run out.

The rules for a policy are checked whenever one is read or built. The checks that no type is listed
twice, and that it can be met without records, are proved to test just that.

## What's only tested
- A slow model is compared with the program on generated cases. That checks which names are gaps,
  and that the list has as many sets as its limit allows, with none repeated or skipped and the
  extra set only when it's needed. It also checks that the entries' points add up to the total, so
  that the right number are marked as over a limit.
- Generated cases check which reason a referral gives, and that the papers that are relied on are
  shown with the points that they were accepted with.
- Which names are short forms is checked against the model on every name of up to five words from a
  small set. Whose bill counts for whom is checked on 40 names, printed with titles, commas and
  suffixes.
- Generated text checks that an empty `spelling` changes nothing, that padding a number with zeros
  changes no id, and that a space in an address is ignored only where `join_postcodes` says.
- Every Unicode letter is checked to match its other case. No punctuation, and no other form of a
  letter or a digit, changes an id.
- Examples check the rest. That includes which spellings match, why a paper didn't count, that the
  weakest papers are left out first, and that a record to any linked name does as well as the one
  asked for. It also includes reading the files, the report and its "No set would do" line, the exit
  codes, the functions in identity_checklist.stet, and that an empty `cannot_bring` changes nothing.
- A script runs 2,000 documents, a chain of 500 records, a policy of 300 types, and 200 short forms
  on a chain of 200 records. Each takes under a second.

To check all of this, run `stet prove --thorough` and then `stet test --thorough --scripts`.

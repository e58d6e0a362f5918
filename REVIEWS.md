# Reviews

## 2027-01-07, at d11e491 (after `cannot_bring`)
**No bug found.**

### What was tried
- 7,500 random cases through the command, against a brute-force model written for this review. They
  had short forms, forks and circles of records, repeated entries, ties, `cannot_bring` and limits
  from 1 to 1,000. The answers, points, accepted papers and sets all agreed.
- Bad input: repeated and misspelled fields, nulls, files cut short or doubled, other encodings,
  impossible dates, numbers out of range, and 13 forms of `cannot_bring`.
- The last day of an expiry date and an age limit, both ends of the calendar, and time zones.
- Names and addresses with accents, other scripts, titles, suffixes, initials and line breaks.
- Time: 6,000 random cases with 10 to 60 ordinary types, up to 14 papers and long `cannot_bring`
  lists each took about 0.01 s at most. A chain of 500 records in three orders, 2,000 bills, and
  2,000 papers in 2,000 names each took under 0.6 s.
- README.md's library example, from another project.

### For the owner to decide
The program does all of these as README.md, NOTES.md or the ticket says, but each could hurt
somebody. The customer is Ann Marie Brown, and the day is 2027-01-06. "As printed" is
examples/policy-as-printed.json, and otherwise the policy is examples/policy.json.

1. **Showing one more paper can turn a way to finish into "No set would do".** As printed, she has a
   driving licence for Ann Smith and two utility bills in her own name. She can't bring a passport,
   a birth certificate or a driving licence. She's asked for a marriage certificate or a deed poll
   from Ann Smith, which is enough. If she also shows a bank statement for Ann Marie Smith, the
   report says "No set would do without a type that the customer can't bring". Yet that same
   marriage certificate still gets her accepted with 100 points. This follows from the ruling that
   no record is asked for from a covered short form, but with `cannot_bring` it now leaves her with
   nothing that she can bring. Should such a record be asked for when no other set would do?
2. **"No set would do" also leaves out a record that only earns points.** She has a birth
   certificate and two bank statements, for 90 points, and can't bring a passport, a driving licence
   or a utility bill. She gets that line, though her marriage certificate would get her accepted.
   Should the line mention records?
3. **Records alone can make up the points.** A driving licence and six deed polls, each from Ann
   Smith to her name and with an id of its own, are accepted with 100 points. Both sample policies
   leave `max_counted` off their records. Should they set it?
4. **A mistyped id counts one paper twice.** A birth certificate and one bill, entered as GAS-0912
   and again as GAS-O912, are accepted with 100 points and no warning.
5. **Somebody else's papers can count.** As printed, a birth certificate and two bills for "Mr A
   Brown" are accepted. And `join_postcodes` joins more than postcodes, so bills for "Apt B12, 3rd
   St" prove the address "Apt B1, 23rd St".
6. **A misspelled name in `cannot_bring` is ignored without a word.** With no papers and
   `["passports"]`, all five sets need a passport, under the usual line.
7. **The search can blow up, though only on input that was made to show it.** The policy needs N
   points. It has a passport worth N, a letter worth 1 with `max_counted` N - 1, and two record
   types worth 0. She has N letters in N unlinked names. N = 12 took 0.3 s, 14 took 3 s and 15 took
   9 s.

## 2027-01-07, at 0a45806 (a second look, where the review above didn't)
**No bug found.**

### What was tried
- 10,000 random cases as printed, with records that also prove facts, each run again with one thing
  changed. Shuffling the papers and types, respelling the names and addresses, and entering every
  paper twice changed no answer, points or sets, apart from which name a record is asked from, which
  wasn't compared. One more paper with another birth date always sent the case to a person.
- In those cases, each of the first sets was read back from the report's own words and brought. It
  was always accepted, and never with one paper fewer. The points on the lines added up.
- Files through a link, a pipe, or a standard input that stalled for 40 s. The two files swapped, a
  folder, closed input and output, the report piped back in, and odd options.
- 22 odd forms of `max_age` and `proves`, a field repeated by an escape, a million nested brackets,
  and terminal escapes and direction marks in names, ids and field names.
- The library: values built in code, policies and applications written as JSON and read back, a
  request handed back as a record, another case's decision given to `report`, and generated names.
- Time: 12,000 cases with one person's name printed in up to 14 ways and up to six record types took
  0.02 s at most. A search for slower ones led to case 2 below. 300 types that each prove at most
  one fact took 0.2 s, and 1,000 took 8 s. Listing 207,942 sets took 0.6 s, with none repeated.

### For the owner to decide
These follow README.md, NOTES.md or a ticket too. The terms and the day are as above.

1. **`surname_first` takes the comma in "Robert Smith, Jr." for a reversed name,** and reads it as
   "Jr Robert Smith". As printed, that customer is accepted with 100 points on his birth certificate
   and two bills for "Mrs J Smith", which count as short forms. His own bills, for "R Smith Jr" or
   "Robert Smith", don't count. With a passport and a driving licence for "Robert Smith Jr" he has 0
   points, and is asked first for a marriage certificate, though examples/policy.json accepts him
   with 110. README.md doesn't warn of this. Should a policy be able to list suffixes?
2. **With `cannot_bring`, the search is slow on fewer papers than README.md suggests, and under a
   plainer policy.** Take the sample policy's five ordinary types, a letter worth 10 with
   `max_counted` 5, a club card worth 5 with `max_counted` 1, and six record types worth 0. She has
   a driving licence, and can't bring any ordinary type. She also has two club cards and some
   letters, each in a different unlinked name, so she can reach only 95 points. With 8 such papers
   the answer took 0.7 s, with 10 it took 7 s, and with 12 it took 33 s and 1.4 GB. Those 12 took
   0.05 s with two record types, and under 0.01 s without the list. It isn't called a bug, since few
   customers have so many names. It would matter if the public could send in applications.
3. **A customer can be accepted in a name that her papers show she has given up.** A passport, a
   driving licence and a later deed poll from Ann Marie Brown to Ann Marie Green are accepted for
   Ann Marie Brown. The deed poll's line says only that "no chain of records leads from Ann Marie
   Green to Ann Marie Brown". It's been ruled no contradiction, but should the line say what it is?
4. **Leading zeros make one paper two.** A birth certificate and one bill, entered as 00912 and again
   as 912, are accepted with 100 points. This is case 4 above without any mistyping, and a
   spreadsheet would do it unasked.
5. **A relative's paper sends the case to a person.** With a passport and a driving licence she's
   accepted, but not if her son's birth certificate is entered too. The report says that it gives
   another birth date, and doesn't say that it's in another name. Should it?

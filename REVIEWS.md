# Reviews

## 2027-01-07, at d11e491 (after `cannot_bring`)
**No bug found.**

### What was tried
- 7,500 random cases through the command, against a brute-force model written for this review. They
  had short forms, forks and circles of records, repeated entries, ties, `cannot_bring` and limits
  from 1 to 1,000. The answers, points, accepted papers and sets all agreed.
- Bad input: repeated and misspelled fields, nulls, files cut short or doubled, other encodings,
  impossible dates, numbers out of range, and 13 forms of `cannot_bring`.
- The last day of an expiry date and an age limit, both ends of the calendar, and time zones.
- Names and addresses with accents, other scripts, titles, suffixes, initials and line breaks.
- Time: 6,000 random cases with 10 to 60 ordinary types, up to 14 papers and long `cannot_bring`
  lists each took about 0.01 s at most. A chain of 500 records in three orders, 2,000 bills, and
  2,000 papers in 2,000 names each took under 0.6 s.
- README.md's library example, from another project.

### For the owner to decide
The program does all of these as README.md, NOTES.md or the ticket says, but each could hurt
somebody. The customer is Ann Marie Brown, and the day is 2027-01-06. "As printed" is
examples/policy-as-printed.json, and otherwise the policy is examples/policy.json.

1. **Showing one more paper can turn a way to finish into "No set would do".** As printed, she has a
   driving licence for Ann Smith and two utility bills in her own name. She can't bring a passport,
   a birth certificate or a driving licence. She's asked for a marriage certificate or a deed poll
   from Ann Smith, which is enough. If she also shows a bank statement for Ann Marie Smith, the
   report says "No set would do without a type that the customer can't bring". Yet that same
   marriage certificate still gets her accepted with 100 points. This follows from the ruling that
   no record is asked for from a covered short form, but with `cannot_bring` it now leaves her with
   nothing that she can bring. Should such a record be asked for when no other set would do?
2. **"No set would do" also leaves out a record that only earns points.** She has a birth
   certificate and two bank statements, for 90 points, and can't bring a passport, a driving licence
   or a utility bill. She gets that line, though her marriage certificate would get her accepted.
   Should the line mention records?
3. **Records alone can make up the points.** A driving licence and six deed polls, each from Ann
   Smith to her name and with an id of its own, are accepted with 100 points. Both sample policies
   leave `max_counted` off their records. Should they set it?
4. **A mistyped id counts one paper twice.** A birth certificate and one bill, entered as GAS-0912
   and again as GAS-O912, are accepted with 100 points and no warning.
5. **Somebody else's papers can count.** As printed, a birth certificate and two bills for "Mr A
   Brown" are accepted. And `join_postcodes` joins more than postcodes, so bills for "Apt B12, 3rd
   St" prove the address "Apt B1, 23rd St".
6. **A misspelled name in `cannot_bring` is ignored without a word.** With no papers and
   `["passports"]`, all five sets need a passport, under the usual line.
7. **The search can blow up, though only on input that was made to show it.** The policy needs N
   points. It has a passport worth N, a letter worth 1 with `max_counted` N - 1, and two record
   types worth 0. She has N letters in N unlinked names. N = 12 took 0.3 s, 14 took 3 s and 15 took
   9 s.

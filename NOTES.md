# Notes

## Open questions
- **Should another address send the case to a person?** People move, so it doesn't. The document
  keeps its points, doesn't prove the address, and is marked in the report.
- **Do two different documents of one type both count?** They do, unless the policy sets
  `max_counted` for that type.
- **Must the records in a chain be dated in order?** No, since a certificate may be reissued long
  after the change that it records.

## Rules that must always hold
1. Nobody is accepted unless their documents establish name, birth date and address, and reach the
   points that the organization requires. Anybody whose documents do, without contradiction, is.
2. A document in a former name counts only when an unbroken chain of accepted records leads to the
   current name.
3. Each document's points count once.
4. Conflicting birth dates always send the case to a person, whatever the total.
5. A document that has expired, is too old or is of a type that isn't accepted never counts.
6. A customer who comes back with any one of the listed sets has enough.
7. Nobody is asked for a document that they could do without, and the shortest set comes first.

part of gaps

// Dropping some gaps leaves the others no less needed.
proof fn still_worth_asking(
  policy: Policy,
  documents: [Document],
  few: [Gap],
  many: [Gap],
  needs_name: Bool,
) {
  require every gap in few { many.has(gap) }
  claim every gap in few {
    if is_worth_asking(policy, documents, many, gap, needs_name) {
      is_worth_asking(policy, documents, few, gap, needs_name)
    }
  }
}

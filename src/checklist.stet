// Makes the decision. It uses no files and no clock.
import time { Date }
import ./alternatives {
  Alternative, are_shortest_first, are_unbeaten, could_be_asked_for, find_alternatives,
  no_empty_record_is_brought,
}
import ./chains { leads_to }
import ./contradictions { Contradiction, find_contradictions, is_consistent }
import ./documents {
  Application, Customer, Document, all_under, has_distinct_ids, is_first_entry,
  invalid_entry_is_ignored, is_empty_record, is_in_date, is_repeat, is_same_paper, is_valid,
  usable_documents,
}
import ./evidence {
  Standing, establishes_identity, face_value, is_needed, is_standing, more_is_still_enough,
  no_points_count_twice, points_earned, select, weigh,
}
import ./gaps { Gap, find_gaps }
import ./phrases { Phrase }
import ./policy { Count, Policy }

part guarantees, proofs/checklist

pub const default_alternatives = 5

pub type Decision =
  | accepted(Selection)
  | incomplete(Shortfall)
  | referred(List<Contradiction>)  // A person has to decide.

// The documents to rely on, none of which could be left out, and their points.
pub data Selection { documents: List<Document>, points: Int }

// What the documents add up to so far, and the sets that would complete them, shortest first.
pub data Shortfall {
  standing: Standing,
  alternatives: List<Alternative>,
  // Whether no set would do without a type that the customer can't bring. The sets are then those
  // that she'd get without that list.
  needs_unavailable_type: Bool = false,
}

// If the shortest `max_alternatives` sets all need a record of a change of name, one more is listed
// that doesn't, if the customer can bring one. The documents in the decision are the caller's own
// entries, as they were typed. README.md gives the claims in words, and src/guarantees.stet defines
// their terms.
pub fn decide(
  policy: Policy,
  typed: Application,
  today: Date,
  max_alternatives: Count = default_alternatives,
) -> Decision {
  // Referring. The second claim covers the first, which is SPEC.md's rule in its own words.
  claim if has_conflicting_birth_dates(typed) { result is :referred(_) }
  claim (result is :referred(_)) == not is_consistent(typed.respelled(policy.spelling), today)

  // Accepting.
  claim if result is :accepted(selection) {
    customer = typed.customer.under(policy.spelling)
    relied_on = all_under(selection.documents, policy.spelling)
    selection.was_presented(typed)
      and are_all_valid(policy, relied_on, today)
      and has_distinct_ids(selection.documents)
      and establishes_identity(policy, customer, relied_on)
      and has_none_to_spare(policy, customer, relied_on)
      and shows_name_in_full(policy, customer, relied_on)
      and selection.points == points_earned(policy, customer, relied_on)
      and selection.is_within_face_value(policy)
  }

  // Asking for more.
  claim if result is :incomplete(shortfall) {
    customer = typed.customer.under(policy.spelling)
    presented = all_under(typed.documents, policy.spelling)
    usable = usable_documents(policy, presented, today)
    gaps = find_gaps(policy, customer, usable)
    left_out = shortfall.left_out(typed)
    not establishes_identity(policy, customer, usable)
      and no_selection_would_do(policy, customer, presented, today)
      and is_standing(shortfall.standing, policy, customer, usable)
      and 1 <= shortfall.alternatives.size <= max_alternatives + 1
      and shortfall.has_set_without_record(policy, left_out)
      and shortfall.sets_are_just_enough(policy, customer, usable)
      and shortfall.sets_follow_policy(policy, customer)
      and are_shortest_first(shortfall.alternatives)
      and are_unbeaten(shortfall.alternatives, policy, customer, usable, gaps, left_out)
      and shortfall.respects_cannot_bring(policy, customer, usable, gaps, typed.cannot_bring)
  }

  // Only the usable papers have a say in the answer. This repeats the body, to state all that an
  // answer depends on for the two lemmas that change one input and compare the answers:
  // `empty_record_never_helps` and `cannot_bring_changes_only_the_sets`.
  claim if result is not :referred(_) {
    customer = typed.customer.under(policy.spelling)
    usable = usable_documents(policy, all_under(typed.documents, policy.spelling), today)
    if result is :accepted(selection) {
      establishes_identity(policy, customer, usable)
        and selection.documents == first_entries(select(policy, customer, usable), typed.documents)
    } else if result is :incomplete(shortfall) {
      shortfall.standing == weigh(policy, customer, usable)
        and shortfall.needs_unavailable_type
          == find_alternatives(policy, customer, usable, max_alternatives, typed.cannot_bring)
            .is_empty()
        and shortfall.alternatives == find_alternatives(
          policy,
          customer,
          usable,
          max_alternatives,
          shortfall.left_out(typed),
        )
    }
  }

  respelled = typed.respelled(policy.spelling)
  contradictions = find_contradictions(respelled, typed.documents, today)
  if not contradictions.is_empty() { return :referred(contradictions) }

  customer = respelled.customer
  usable = usable_documents(policy, respelled.documents, today)
  standing = weigh(policy, customer, usable)
  if not standing.is_enough(policy) {
    proof no_selection_is_enough(policy, respelled, today, usable)
    var alternatives =
      find_alternatives(policy, customer, usable, max_alternatives, typed.cannot_bring)
    needs_unavailable_type = alternatives.is_empty()
    if needs_unavailable_type {
      alternatives = find_alternatives(policy, customer, usable, max_alternatives, [])
    }

    return :incomplete(Shortfall { standing, alternatives, needs_unavailable_type })
  }

  documents = select(policy, customer, usable)
  points = weigh(policy, customer, documents).points
  proof no_points_count_twice(policy, customer, documents)
  proof entries_are_the_same_papers(policy, documents, typed.documents)
  :accepted(Selection { documents: as_typed(documents, typed.documents), points })
}

// The first entry for each of these papers.
spec fn first_entries(documents: [Document], entries: [Document]) -> [Document] {
  documents.map(document => first_entry(document, entries))
}

spec fn first_entry(document: Document, entries: [Document]) -> Document {
  if entries.find_where(entry => entry.id.key == document.id.key) is some(at) {
    entries[at]
  } else {
    document
  }
}

fn as_typed(documents: [Document], entries: [Document]) -> List<Document> {
  claim result == first_entries(documents, entries)

  documents.map(
    document => entries.first_where(entry => entry.id.key == document.id.key)
      else panic("each paper was entered")
  )
}

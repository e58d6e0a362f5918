// Makes the decision. It uses no files and no clock.
import time { Date }
import ./alternatives {
  Alternative, are_shortest_first, are_unbeaten, could_be_asked_for, find_alternatives,
  no_empty_record_is_brought,
}
import ./chains { leads_to }
import ./contradictions { Contradiction, find_contradictions, is_consistent }
import ./documents {
  Application, Document, all_under, is_first_entry, has_distinct_ids, invalid_entry_is_ignored,
  is_empty_record, is_in_date, is_repeat, is_same_paper, is_valid, usable_documents,
}
import ./evidence {
  Standing, establishes_identity, face_value, is_needed, is_standing, more_is_still_enough,
  no_points_count_twice, points_earned, select, weigh,
}
import ./gaps { find_gaps }
import ./policy { Count, Policy }
import ./spelling { Phrase }

part proofs/checklist

pub const default_alternatives = 5

pub type Decision =
  | accepted(Selection)
  | incomplete(Shortfall)
  | referred(List<Contradiction>)  // A person has to decide.

// The documents to rely on, none of which could be left out, and their points.
pub data Selection { documents: List<Document>, points: Int }

// What the documents add up to so far, and the sets that would complete them, shortest first.
pub data Shortfall {
  standing: Standing,
  alternatives: List<Alternative>,
  // Whether no set would do without a type that the customer can't bring. The sets are then those
  // that she'd get without that list.
  needs_unavailable_type: Bool = false,
}

// The types that the sets were chosen to do without.
spec fn Shortfall.left_out(self, application: Application) -> [Phrase] {
  if @needs_unavailable_type { [] } else { application.cannot_bring }
}

// If the shortest `max_alternatives` sets all need a record of a change of name, one more is listed
// that doesn't, if the customer can bring one. The documents in the decision are the caller's own
// entries, as they were typed.
pub fn decide(
  policy: Policy,
  typed: Application,
  today: Date,
  max_alternatives: Count = default_alternatives,
) -> Decision {
  spec application = typed.respelled(policy.spelling)
  spec presented = application.documents
  spec in_hand = usable_documents(policy, presented, today)

  // Conflicting birth dates always send the case to a person, and only a contradiction does.
  claim if typed.documents.any(
    document => document.birth_date is some(born) and born != typed.customer.birth_date
  ) {
    result is :referred(_)
  }

  claim every a in typed.documents {
    every b in typed.documents {
      if a.birth_date is some(one) and b.birth_date is some(other) and one != other {
        result is :referred(_)
      }
    }
  }

  claim (result is :referred(_)) == not is_consistent(application, today)

  // The selected documents were presented, are valid, are all different, and are enough alone.
  claim if result is :accepted(selection) {
    relied_on = all_under(selection.documents, policy.spelling)
    selection.documents.all(document => typed.documents.has(document))
      and relied_on.all(document => is_valid(policy, document, today))
      and has_distinct_ids(selection.documents)
      and establishes_identity(policy, application.customer, relied_on)
  }

  // Nobody is accepted on short forms alone.
  claim if result is :accepted(selection) {
    relied_on = all_under(selection.documents, policy.spelling)
    any document in relied_on {
      policy.find_type(document.kind) is some(kind)
        and kind.proves.has(:name)
        and leads_to(policy, relied_on, document.name.key, application.customer.name.key)
    }
  }

  // None of the selected documents could be left out.
  claim if result is :accepted(selection) {
    relied_on = all_under(selection.documents, policy.spelling)
    every spare in relied_on { is_needed(policy, application.customer, relied_on, spare) }
  }

  // The points and the missing facts that are reported are those of the documents.
  claim if result is :accepted(selection) {
    relied_on = all_under(selection.documents, policy.spelling)
    selection.points == points_earned(policy, application.customer, relied_on)
  }

  claim if result is :incomplete(shortfall) {
    is_standing(shortfall.standing, policy, application.customer, in_hand)
  }

  // However the points are added up, no paper gives more than the policy says that it's worth.
  claim if result is :accepted(selection) {
    policy.required_points
      <= selection.points
      <= selection.documents.sum(document => face_value(policy, document))
  }

  // Nobody who has enough is sent away for more.
  claim if result is :incomplete(_) {
    not establishes_identity(policy, application.customer, in_hand)
  }

  // Nor is anybody who could have got through by showing just some of their papers.
  claim if result is :incomplete(_) {
    every few: List<Document> {
      if has_distinct_ids(few)
          and few.all(document => presented.has(document) and is_valid(policy, document, today)) {
        not establishes_identity(policy, application.customer, few)
      }
    }
  }

  // Each listed set is enough, and has no document that the customer could do without.
  claim if result is :incomplete(shortfall) {
    every alternative in shortfall.alternatives {
      alternative.is_just_enough(policy, application.customer, in_hand)
    }
  }

  // Nobody is sent for a type that the policy doesn't list, or told another age limit for it.
  claim if result is :incomplete(shortfall) {
    every alternative in shortfall.alternatives {
      alternative.requests.all(request => request.follows(policy))
    }
  }

  // Nor is anybody sent for a record that would record no change of name.
  claim if result is :incomplete(shortfall) {
    every alternative in shortfall.alternatives {
      alternative.asks_for_real_changes(application.customer)
    }
  }

  // Nobody is asked for a type that they can't bring, unless the decision says so.
  claim if result is :incomplete(shortfall) and not shortfall.needs_unavailable_type {
    every alternative in shortfall.alternatives { alternative.avoids(typed.cannot_bring) }
  }

  // It says so only if every set that could be asked for, and would do, has such a type.
  claim if result is :incomplete(shortfall) and shortfall.needs_unavailable_type {
    gaps = find_gaps(policy, application.customer, in_hand)
    every extra: List<Document> {
      if could_be_asked_for(policy, application.customer, gaps, extra)
          and establishes_identity(policy, application.customer, in_hand + extra) {
        extra.any(document => document.kind.is_one_of(typed.cannot_bring))
      }
    }
  }

  // It never says so if the list names none of the policy's types.
  claim if result is :incomplete(shortfall) and shortfall.needs_unavailable_type {
    policy.document_types.any(kind => kind.name.is_one_of(typed.cannot_bring))
  }

  // There's always a set.
  claim if result is :incomplete(shortfall) {
    1 <= shortfall.alternatives.size <= max_alternatives + 1
      and are_shortest_first(shortfall.alternatives)
  }

  // Unless a type was left out, one needs no record, in case those papers are somebody else's.
  claim if result is :incomplete(shortfall)
      and policy.document_types.all(kind => not kind.name.is_one_of(shortfall.left_out(typed))) {
    shortfall.alternatives.any(alternative => not alternative.needs_record())
  }

  // No set that could be asked for is shorter than the first. If any of them needs no record, one
  // that's as short and needs none is listed.
  claim if result is :incomplete(shortfall) {
    are_unbeaten(
      shortfall.alternatives,
      policy,
      application.customer,
      in_hand,
      find_gaps(policy, application.customer, in_hand),
      shortfall.left_out(typed),
    )
  }

  // Only the usable papers have a say in which documents are selected or asked for.
  claim if result is :accepted(selection) {
    establishes_identity(policy, application.customer, in_hand)
      and selection.documents
        == first_entries(select(policy, application.customer, in_hand), typed.documents)
  }

  claim if result is :incomplete(shortfall) {
    shortfall.standing == weigh(policy, application.customer, in_hand)
      and shortfall.needs_unavailable_type
        == find_alternatives(
          policy, application.customer, in_hand, max_alternatives, typed.cannot_bring,
        ).is_empty()
      and shortfall.alternatives == find_alternatives(
        policy,
        application.customer,
        in_hand,
        max_alternatives,
        shortfall.left_out(typed),
      )
  }

  respelled = typed.respelled(policy.spelling)
  contradictions = find_contradictions(respelled, typed.documents, today)
  if not contradictions.is_empty() { return :referred(contradictions) }

  customer = respelled.customer
  usable = usable_documents(policy, respelled.documents, today)
  standing = weigh(policy, customer, usable)
  if not standing.is_enough(policy) {
    proof no_selection_is_enough(policy, respelled, today, usable)
    var alternatives =
      find_alternatives(policy, customer, usable, max_alternatives, typed.cannot_bring)
    needs_unavailable_type = alternatives.is_empty()
    if needs_unavailable_type {
      alternatives = find_alternatives(policy, customer, usable, max_alternatives, [])
    }

    return :incomplete(Shortfall { standing, alternatives, needs_unavailable_type })
  }

  documents = select(policy, customer, usable)
  points = weigh(policy, customer, documents).points
  proof no_points_count_twice(policy, customer, documents)
  proof entries_are_the_same_papers(policy, documents, typed.documents)
  :accepted(Selection { documents: as_typed(documents, typed.documents), points })
}

// The first entry for each of these papers.
spec fn first_entries(documents: [Document], entries: [Document]) -> [Document] {
  documents.map(document => first_entry(document, entries))
}

spec fn first_entry(document: Document, entries: [Document]) -> Document {
  if entries.find_where(entry => entry.id.key == document.id.key) is some(at) {
    entries[at]
  } else {
    document
  }
}

fn as_typed(documents: [Document], entries: [Document]) -> List<Document> {
  claim result == first_entries(documents, entries)

  documents.map(
    document => entries.first_where(entry => entry.id.key == document.id.key)
      else panic("each paper was entered")
  )
}

// Whoever comes back that day with the same papers and any listed set is accepted, provided that
// the new papers are in date, have ids of their own, weren't issued before the customer's birth,
// and show no other birth date.
pub proof fn second_visit_is_accepted(
  policy: Policy,
  first: Application,
  second: Application,
  today: Date,
  max_alternatives: Count,
  extra: [Document],
) {
  spec customer = first.customer.under(policy.spelling)
  spec brought = all_under(extra, policy.spelling)

  require decide(policy, first, today, max_alternatives) is :incomplete(shortfall)
    and shortfall.alternatives.any(alternative => alternative.is_met_by(customer, brought))
  require second.customer == first.customer, second.documents == first.documents + extra
  require has_distinct_ids(extra)
  require every document in extra {
    is_in_date(policy, document, today)
      and document.issued >= first.customer.birth_date
      and (document.birth_date is none or document.birth_date == first.customer.birth_date)
      and first.documents.all(earlier => earlier.id.key != document.id.key)
  }

  claim if decide(policy, second, today, max_alternatives) returns decision {
    decision is :accepted(_)
  }

  earlier = all_under(first.documents, policy.spelling)
  presented = all_under(second.documents, policy.spelling)
  prove presented == earlier + brought
  few = usable_documents(policy, earlier, today) + brought
  prove every document in brought { not is_empty_record(policy, document) } by {
    if decide(policy, first, today, max_alternatives) is :incomplete(shortfall)
        and shortfall.alternatives.first_where(way => way.is_met_by(customer, brought))
          is some(met) {
      no_empty_record_is_brought(policy, customer, met, brought)
    }
  }

  prove establishes_identity(policy, customer, few)
  prove has_distinct_ids(few) and few.size <= second.documents.size
  prove few.all(document => presented.has(document) and is_valid(policy, document, today))
}

// A record of no change of name never gets anybody accepted. Unless the case goes to a person, the
// whole decision is the same as without it.
pub proof fn empty_record_never_helps(
  policy: Policy,
  with_record: Application,
  without: Application,
  today: Date,
  max_alternatives: Count,
  at: Size,
) {
  spec presented = all_under(with_record.documents, policy.spelling)

  require at < with_record.documents.size and is_empty_record(policy, presented[at])
  require without.customer == with_record.customer, without.cannot_bring == with_record.cannot_bring
  require without.documents == with_record.documents.without(at)
  require is_consistent(with_record.respelled(policy.spelling), today)

  claim if decide(policy, with_record, today, max_alternatives) returns decision {
    if decide(policy, without, today, max_alternatives) returns other { decision == other }
  }

  // Any entry with the record's id is the same paper, so none starts to count once it's gone.
  prove every other in presented {
    if other.id.key == presented[at].id.key { is_same_paper(other, presented[at]) }
  }

  invalid_entry_is_ignored(policy, presented, today, at)
  prove all_under(without.documents, policy.spelling) == presented.without(at)
}

// What a customer can't bring changes nothing but the sets. If no set would do without it, even
// those are the same as without the list.
pub proof fn cannot_bring_changes_only_the_sets(
  policy: Policy,
  with_list: Application,
  without: Application,
  today: Date,
  max_alternatives: Count,
) {
  require without == Application { ..with_list, cannot_bring: [] }

  claim if decide(policy, with_list, today, max_alternatives) returns decision {
    if decide(policy, without, today, max_alternatives) returns other {
      match decision {
        :accepted(_) => decision == other
        :referred(_) => other is :referred(_)
        :incomplete(shortfall) => other is :incomplete(usual)
          and usual.standing == shortfall.standing
          and (if shortfall.needs_unavailable_type { usual.alternatives == shortfall.alternatives })
      }
    }
  }
}

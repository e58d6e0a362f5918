// What's proved of `decide`, in the order of README.md's list. First come the terms that its claims
// use, and then the lemmas that compare two decisions.
part of checklist

// Whether a paper's birth date differs from the customer's, or from another paper's.
spec fn has_conflicting_birth_dates(application: Application) -> Bool {
  application.documents.any(
    document => document.birth_date is some(born) and born != application.customer.birth_date
  )
    or any a in application.documents {
      any b in application.documents {
        a.birth_date is some(one) and b.birth_date is some(other) and one != other
      }
    }
}

spec fn Selection.was_presented(self, application: Application) -> Bool {
  @documents.all(document => application.documents.has(document))
}

spec fn are_all_valid(policy: Policy, documents: [Document], today: Date) -> Bool {
  documents.all(document => is_valid(policy, document, today))
}

spec fn has_none_to_spare(policy: Policy, customer: Customer, relied_on: [Document]) -> Bool {
  every spare in relied_on { is_needed(policy, customer, relied_on, spare) }
}

// Whether a paper whose type proves the name is in a linked name, and not just a short form of one.
spec fn shows_name_in_full(policy: Policy, customer: Customer, relied_on: [Document]) -> Bool {
  any document in relied_on {
    policy.find_type(document.kind) is some(kind)
      and kind.proves.has(:name)
      and leads_to(policy, relied_on, document.name.key, customer.name.key)
  }
}

// Whether the points are enough, and are no more than the papers are worth one by one.
spec fn Selection.is_within_face_value(self, policy: Policy) -> Bool {
  policy.required_points <= @points <= @documents.sum(document => face_value(policy, document))
}

// Whether the customer couldn't have got through by showing just some of these papers.
spec fn no_selection_would_do(
  policy: Policy,
  customer: Customer,
  presented: [Document],
  today: Date,
) -> Bool {
  every few: List<Document> {
    if has_distinct_ids(few)
        and few.all(document => presented.has(document) and is_valid(policy, document, today)) {
      not establishes_identity(policy, customer, few)
    }
  }
}

// The types that the sets were chosen to do without.
spec fn Shortfall.left_out(self, application: Application) -> [Phrase] {
  if @needs_unavailable_type { [] } else { application.cannot_bring }
}

// Papers in another name may be somebody else's, so some set has to need no record. If one of the
// policy's types was left out, there may be no such set.
spec fn Shortfall.has_set_without_record(self, policy: Policy, left_out: [Phrase]) -> Bool {
  policy.document_types.any(kind => kind.name.is_one_of(left_out))
    or @alternatives.any(alternative => not alternative.needs_record())
}

// Whether each set is enough, and has no document that the customer could do without.
spec fn Shortfall.sets_are_just_enough(
  self,
  policy: Policy,
  customer: Customer,
  usable: [Document],
) -> Bool {
  every alternative in @alternatives { alternative.is_just_enough(policy, customer, usable) }
}

// Whether nobody is sent for a type that the policy doesn't list, told another age limit for it, or
// sent for a record that would record no change of name.
spec fn Shortfall.sets_follow_policy(self, policy: Policy, customer: Customer) -> Bool {
  every alternative in @alternatives {
    alternative.requests.all(request => request.follows(policy))
      and alternative.asks_for_real_changes(customer)
  }
}

// Either no set has a type that the customer can't bring, or the decision says that one is needed.
// It says so only if the list names one of the policy's types, and every set that could be asked
// for, and would do, has such a type.
spec fn Shortfall.respects_cannot_bring(
  self,
  policy: Policy,
  customer: Customer,
  usable: [Document],
  gaps: [Gap],
  cannot_bring: [Phrase],
) -> Bool {
  if not @needs_unavailable_type {
    return every alternative in @alternatives { alternative.avoids(cannot_bring) }
  }

  policy.document_types.any(kind => kind.name.is_one_of(cannot_bring))
    and every extra: List<Document> {
      if could_be_asked_for(policy, customer, gaps, extra)
          and establishes_identity(policy, customer, usable + extra) {
        extra.any(document => document.kind.is_one_of(cannot_bring))
      }
    }
}

// Whoever comes back that day with the same papers and any listed set is accepted, provided that
// the new papers are in date, have ids of their own, weren't issued before the customer's birth,
// and show no other birth date.
pub proof fn second_visit_is_accepted(
  policy: Policy,
  first: Application,
  second: Application,
  today: Date,
  max_alternatives: Count,
  extra: [Document],
) {
  spec customer = first.customer.under(policy.spelling)
  spec brought = all_under(extra, policy.spelling)

  require decide(policy, first, today, max_alternatives) is :incomplete(shortfall)
    and shortfall.alternatives.any(alternative => alternative.is_met_by(customer, brought))
  require second.customer == first.customer, second.documents == first.documents + extra
  require has_distinct_ids(extra)
  require every document in extra {
    is_in_date(policy, document, today)
      and document.issued >= first.customer.birth_date
      and (document.birth_date is none or document.birth_date == first.customer.birth_date)
      and first.documents.all(earlier => earlier.id.key != document.id.key)
  }

  claim if decide(policy, second, today, max_alternatives) returns decision {
    decision is :accepted(_)
  }

  earlier = all_under(first.documents, policy.spelling)
  presented = all_under(second.documents, policy.spelling)
  prove presented == earlier + brought
  usable = usable_documents(policy, earlier, today)
  few = usable + brought
  prove every document in brought { not is_empty_record(policy, document) } by {
    if decide(policy, first, today, max_alternatives) is :incomplete(shortfall)
        and shortfall.alternatives.first_where(way => way.is_met_by(customer, brought))
          is some(met) {
      no_empty_record_is_brought(policy, customer, met, brought)
    }
  }

  prove establishes_identity(policy, customer, few)
  prove has_distinct_ids(few) by {
    new_ids_stay_distinct(policy, first.documents, usable, extra)
  }

  prove few.size <= second.documents.size
  prove few.all(document => presented.has(document) and is_valid(policy, document, today))
}

// A record of no change of name never gets anybody accepted. Unless the case goes to a person, the
// whole decision is the same as without it.
pub proof fn empty_record_never_helps(
  policy: Policy,
  with_record: Application,
  without: Application,
  today: Date,
  max_alternatives: Count,
  at: Size,
) {
  spec presented = all_under(with_record.documents, policy.spelling)

  require at < with_record.documents.size and is_empty_record(policy, presented[at])
  require without.customer == with_record.customer, without.cannot_bring == with_record.cannot_bring
  require without.documents == with_record.documents.without(at)
  require is_consistent(with_record.respelled(policy.spelling), today)

  claim if decide(policy, with_record, today, max_alternatives) returns decision {
    if decide(policy, without, today, max_alternatives) returns other { decision == other }
  }

  // Any entry with the record's id is the same paper, so none starts to count once it's gone.
  prove every other in presented {
    if other.id.key == presented[at].id.key { is_same_paper(other, presented[at]) }
  }

  invalid_entry_is_ignored(policy, presented, today, at)
  usable = usable_documents(policy, presented, today)

  // So the same papers are usable without it, and they're all that the answer depends on.
  prove usable_documents(policy, all_under(without.documents, policy.spelling), today) == usable
  fewer_are_consistent(
    with_record.respelled(policy.spelling),
    without.respelled(policy.spelling),
    today,
    at,
  )

  // No usable paper has that id, so each has the same first entry as before.
  prove every document in usable { document.id.key != with_record.documents[at].id.key }
  if establishes_identity(policy, with_record.customer.under(policy.spelling), usable) {
    selected = select(policy, with_record.customer.under(policy.spelling), usable)
    first_entries_are_kept(selected, with_record.documents, at)
  }
}

// What a customer can't bring changes nothing but the sets. If no set would do without it, even
// those are the same as without the list.
pub proof fn cannot_bring_changes_only_the_sets(
  policy: Policy,
  with_list: Application,
  without: Application,
  today: Date,
  max_alternatives: Count,
) {
  require without == Application { ..with_list, cannot_bring: [] }

  claim if decide(policy, with_list, today, max_alternatives) returns decision {
    if decide(policy, without, today, max_alternatives) returns other {
      match decision {
        :accepted(_) => decision == other
        :referred(_) => other is :referred(_)
        :incomplete(shortfall) => other is :incomplete(usual)
          and usual.standing == shortfall.standing
          and (if shortfall.needs_unavailable_type { usual.alternatives == shortfall.alternatives })
      }
    }
  }
}

// What an organization accepts as proof of identity.
import json { Json }
import time { Date }
import ./phrases { Phrase }
import ./spelling { Spelling }

// The upper limits are far beyond any real scheme, and keep the totals within an Int.
pub type Points = Int where 0 <= it <= 1_000_000
pub type Count = Int where 1 <= it <= 1_000_000

pub type Fact = name | birth_date | address | name_change

// What has to be established about every customer.
pub const required_facts: List<Fact> = [:name, :birth_date, :address]

// How long after its issue a document is still accepted.
pub type AgeLimit = days(Count) | months(Count) | years(Count)

pub data DocumentType {
  name: Phrase,
  points: Points,
  proves: List<Fact>,
  max_age: AgeLimit? = none,
  max_counted: Count? = none,  // More documents of this type than this add no points.
  short_names: Bool = false,   // Whether a document counts if its name is only a short form.
} where not (short_names and proves.has(:name_change)), "is a record, so it can't have short_names"

pub data Policy {
  required_points: Points,
  document_types: List<DocumentType>,
  spelling: Spelling = Spelling {},
}
  where has_distinct_names(document_types), "lists a document type twice",
    can_be_met(required_points, document_types),
    "can't be met by a customer who has never changed their name"

pub Policy is Json

// The limit includes its last day. If that month is too short, it ends on the month's last day.
pub fn AgeLimit.allows(self, issued: Date, today: Date) -> Bool {
  spec months_passed = (today.year - issued.year) * 12 + today.month - issued.month

  claim result == match self {
    :days(days) => time.days_between(issued, today) <= days
    :months(months) =>
      months_passed < months or (months_passed == months and today.day <= issued.day)
    :years(years) =>
      months_passed < years * 12 or (months_passed == years * 12 and today.day <= issued.day)
  }

  last_day = match self {
    :days(days) => return time.days_between(issued, today) <= days
    :months(months) => issued.plus_months(months)
    :years(years) => issued.plus_months(years * 12)
  }

  // There's no last day if the limit runs past the end of the calendar.
  today <= (last_day else return true)
}

// Whether documents of this type are accepted as records of a change of name.
pub fn DocumentType.is_record(self) -> Bool { @proves.has(:name_change) }

pub spec fn DocumentType.worth(self, count: Int) -> Int {
  @points * if @max_counted is some(most) and count > most { most } else { count }
}

// The points for this many different documents of this type.
pub fn DocumentType.points_for(self, count: Size) -> Int {
  claim result == @worth(count)

  @points * min(count, @max_counted else count)
}

pub fn Policy.find_type(self, name: Phrase) -> read DocumentType? {
  claim (result is none) == every kind in @document_types { kind.name.key != name.key }
  claim if result is some(kind) { kind.name.key == name.key and @document_types.has(kind) }

  // A document has only one type, so it can't earn points under two.
  claim every kind in @document_types {
    if kind.name.key == name.key { result == kind }
  }

  @document_types.first_where(kind => kind.name.matches(name))
}

pub fn Policy.takes_short_names(self, kind: Phrase) -> Bool {
  @find_type(kind) is some(found) and found.short_names
}

fn has_distinct_names(kinds: [DocumentType]) -> Bool {
  claim result == every i in 0..kinds.size {
    every j in 0..i { kinds[i].name.key != kinds[j].name.key }
  }

  Set.of(kinds.map(kind => kind.name.key)).size == kinds.size
}

// Whether enough documents that aren't records would reach the points and prove every fact.
pub spec fn ordinary_types_suffice(required_points: Int, kinds: [DocumentType]) -> Bool {
  (every fact: Fact {
    fact == :name_change
      or kinds.any(kind => kind.proves.has(fact) and not kind.proves.has(:name_change))
  })
    and kinds.sum(kind => if kind.proves.has(:name_change) {
      0
    } else {
      kind.worth(kind.max_counted else required_points)
    }) >= required_points
}

// A policy that fails this would leave staff with nothing to ask some customers for.
fn can_be_met(required_points: Points, kinds: [DocumentType]) -> Bool {
  claim result == ordinary_types_suffice(required_points, kinds)

  ordinary = kinds.filter(kind => not kind.is_record())
  required_facts.all(fact => ordinary.any(kind => kind.proves.has(fact)))
    and ordinary.sum(kind => kind.points_for(kind.max_counted else required_points))
      >= required_points
}

// Finds where a record of a change of name is missing.
import ./chains { names_leading_to }
import ./documents { Customer, Document }
import ./policy { Policy }
import ./spelling { Phrase }

// A name at which the customer's records stop short of the current name.
pub data Gap {
  name: Phrase,
  waiting: List<Size>,  // The positions of the documents that one record from this name would link.
}

// Only the ends of chains are gaps. With a passport in the name Smith and a record from Smith to
// Jones, what's missing is a record from Jones. The documents have to be valid ones.
pub fn find_gaps(policy: Policy, customer: Customer, documents: [Document]) -> List<Gap> {
  linked = names_leading_to(policy, documents, customer.name.key)

  // Where records go in a circle, any name in it would do. The newest is the likeliest.
  var ends = List<(Phrase, Set<Text>)>()
  for document in documents.sorted_by(document => -document.issued.day_number()) {
    name = document.name
    if linked.has(name.key) or ends.any(((_, sources)) => sources.has(name.key)) { continue }
    sources = names_leading_to(policy, documents, name.key)
    ends.retain(((end, _)) => not sources.has(end.key))
    ends.push((name, sources))
  }

  var gaps = List<Gap>()
  for (name, sources) in ends {
    var waiting = List<Size>()
    for at, document in documents {
      if sources.has(document.name.key) and not linked.has(document.name.key) { waiting.push(at) }
    }

    gaps.push(Gap { name, waiting })
  }

  gaps
}

// Finds the names at which a customer's records stop short of the current name. With a passport in
// the name Smith and a record from Smith to Jones, that's Jones. The documents have to be valid.
import ./chains { chains_join, leads_to, leads_to_itself, names_leading_to }
import ./documents { Document }
import ./phrases { Phrase }
import ./policy { Policy }

pub data ChainEnd {
  name: Phrase,
  sources: Set<Text>,  // The names that lead to this one, which a record from it would link.
}

// Whether each name is on one of the papers, isn't linked to the target and leads to no other.
pub spec fn are_chain_ends(
  policy: Policy,
  documents: [Document],
  target: Str,
  names: [Phrase],
) -> Bool {
  (every name in names {
    documents.any(document => document.name == name)
      and not leads_to(policy, documents, name.key, target)
      and name.key != target
  })
    and names.all_distinct(name => name.key)
    and every name in names {
      every other in names {
        name.key == other.key or not leads_to(policy, documents, name.key, other.key)
      }
    }
}

pub spec fn ChainEnd.has_its_sources(self, policy: Policy, documents: [Document]) -> Bool {
  every source: Text {
    @sources.has(source) == leads_to(policy, documents, source, @name.key)
  }
}

pub fn find_chain_ends(policy: Policy, documents: [Document], target: Str) -> List<ChainEnd> {
  claim are_chain_ends(policy, documents, target, result.map(end => end.name))
  claim every end in result { end.has_its_sources(policy, documents) }

  // No paper's name is overlooked.
  claim every document in documents {
    leads_to(policy, documents, document.name.key, target)
      or result.any(end => leads_to(policy, documents, document.name.key, end.name.key))
  }

  linked = names_leading_to(policy, documents, target)

  // Where records go in a circle, any name in it would do. The newest is the likeliest.
  var ends = List<ChainEnd>()
  newest_first = documents.sorted_by(document => -document.issued.day_number())
  proof leads_to_itself(policy, documents)
  for at, document in newest_first {
    invariant every end in ends {
      documents.any(paper => paper.name == end.name) and not linked.has(end.name.key)
    }

    invariant every end in ends { end.has_its_sources(policy, documents) }
    invariant ends.all_distinct(end => end.name.key)
    invariant every end in ends {
      every other in ends {
        if leads_to(policy, documents, end.name.key, other.name.key) {
          end.name.key == other.name.key
        }
      }
    }

    invariant every done in newest_first[..at] {
      linked.has(done.name.key)
        or ends.any(end => leads_to(policy, documents, done.name.key, end.name.key))
    }

    name = document.name
    if linked.has(name.key) or ends.any(end => end.sources.has(name.key)) { continue }
    sources = names_leading_to(policy, documents, name.key)
    prove every done in newest_first {
      every end in ends {
        if leads_to(policy, documents, done.name.key, end.name.key) and sources.has(end.name.key) {
          leads_to(policy, documents, done.name.key, name.key)
        }
      }
    } by {
      chains_join(policy, documents, done.name.key, end.name.key, name.key)
    }

    // A name that leads on to this one wasn't an end after all.
    ends.retain(end => not sources.has(end.name.key))
    prove every end in ends { not leads_to(policy, documents, name.key, end.name.key) }
    prove every end in ends { not leads_to(policy, documents, end.name.key, name.key) }

    ends.push(ChainEnd { name, sources })
  }

  ends
}

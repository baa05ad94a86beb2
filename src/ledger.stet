// The mistakes that are going around, each gathered under whoever first made it.
import ./group { Person }
import ./history
import ./memory { Link, Mistake, Version }
import ./park { Morning, Park }
import ./routine { Count }

pub data Entry {
  count: Count,
  origin: Link,
  carriers: List<Person> = [],  // who made it on the last morning, or remembers it
  copies: List<Mistake> = [],   // every history by which it reached them
}

// The most widespread come first.
pub fn entries(park: Park, last_morning: Morning) -> List<Entry> {
  var found = Map<(Count, Link), Entry>()
  for count in 0..routine.length {
    for person in 0..group.size {
      var versions = List<Version>()
      if last_morning[count].actions[person] is some(done) { versions.push(done.version) }
      if park.knowledge(person, count) is :remembered(kept) { versions.push(kept.version) }

      for version in versions {
        :wrong(mistake) = version else continue
        edit entry =
          found.get_or_insert((count, mistake.origin), Entry { count, origin: mistake.origin })
        entry.carriers.push_unique(person)
        entry.copies.push_unique(mistake)
      }
    }
  }

  found.values().sorted_by(entry => -entry.carriers.size)
}

// Each pair of a model and a learner that the mistake passed between.
pub fn Entry.hops(self) -> List<(Person, Person)> {
  claim every from: Person {
    every to: Person { result.has((from, to)) == passed_between(@copies, from, to) }
  }

  var hops = List<(Person, Person)>()
  for done, mistake in @copies {
    invariant every from: Person {
      every to: Person {
        hops.has((from, to)) == passed_between(@copies[..done], from, to)
      }
    }

    var model = mistake.origin.person
    for at, copier in mistake.copiers {
      invariant model == history.link_at(mistake, at).person
      invariant every from: Person {
        every to: Person {
          hops.has((from, to))
            == (passed_between(@copies[..done], from, to) or has_hop(mistake, at, from, to))
        }
      }

      hops.push_unique((model, copier.person))
      model = copier.person
    }
  }

  hops
}

pub spec fn passed_between(copies: [Mistake], from: Int, to: Int) -> Bool {
  any mistake in copies { has_hop(mistake, mistake.copiers.size, from, to) }
}

// Whether it passed between these two in its first `hops` hops.
spec fn has_hop(mistake: Mistake, hops: Int, from: Int, to: Int) -> Bool {
  any at in 0..hops {
    history.link_at(mistake, at).person == from and mistake.copiers[at].person == to
  }
}

// The mistakes that are going around, each gathered under whoever first made it.
import ./group { Person }
import ./history { has_mistake }
import ./memory { Link, Mistake }
import ./park { Morning, Park }
import ./routine { Count }

pub data Entry {
  count: Count,
  origin: Link,
  carriers: List<Person> = [],    // who made it on the last morning, or remembers it
  histories: List<Mistake> = [],  // how each came by it, by slipping or by copying
}

// One person's mistake in one move.
data Sighting { count: Count, person: Person, mistake: Mistake }

// The most widespread come first.
pub fn entries(park: Park, last_morning: Morning) -> List<Entry> {
  claim lists_every_mistake(result, park, last_morning)
  claim lists_nothing_else(result, park, last_morning)
  claim are_distinct_mistakes(result)

  gather(sightings(park, last_morning)).sorted_by(entry => -entry.carriers.size)
}

// The list has every mistake that was made that morning or is remembered, once, and no other.
pub spec fn is_ledger(listed: [Entry], park: Park, morning: Morning) -> Bool {
  lists_every_mistake(listed, park, morning)
    and lists_nothing_else(listed, park, morning)
    and are_distinct_mistakes(listed)
}

// Every mistake is listed, under its own origin.
spec fn lists_every_mistake(listed: [Entry], park: Park, morning: Morning) -> Bool {
  every seen: Sighting {
    if is_real(seen, park, morning) {
      any entry in listed { lists(entry, seen) }
    }
  }
}

// No history is given, and nobody is named, without cause.
spec fn lists_nothing_else(listed: [Entry], park: Park, morning: Morning) -> Bool {
  (every entry in listed {
    every mistake in entry.histories {
      mistake.origin == entry.origin and any person in entry.carriers {
        is_real(Sighting { count: entry.count, person, mistake }, park, morning)
      }
    }
  })
    and every entry in listed {
      every person in entry.carriers {
        any mistake in entry.histories {
          is_real(Sighting { count: entry.count, person, mistake }, park, morning)
        }
      }
    }
}

// No entry is empty, and no mistake is split between two, each with only part of its spread.
spec fn are_distinct_mistakes(listed: [Entry]) -> Bool {
  (every entry in listed { entry.histories.size > 0 }) and every a in 0..listed.size {
    every b in 0..a {
      listed[a].count != listed[b].count or listed[a].origin != listed[b].origin
    }
  }
}

spec fn is_real(seen: Sighting, park: Park, morning: Morning) -> Bool {
  has_mistake(park, morning, seen.count, seen.person, seen.mistake)
}

spec fn lists(entry: Entry, seen: Sighting) -> Bool {
  entry.count == seen.count
    and entry.origin == seen.mistake.origin
    and entry.carriers.has(seen.person)
    and entry.histories.has(seen.mistake)
}

fn sightings(park: Park, morning: Morning) -> List<Sighting> {
  claim every seen: Sighting { result.has(seen) == is_real(seen, park, morning) }

  var found = List<Sighting>()
  for count in 0..routine.length {
    for person in 0..group.size {
      invariant every seen: Sighting {
        found.has(seen)
          == ((seen.count < count or (seen.count == count and seen.person < person))
            and is_real(seen, park, morning))
      }

      if morning[count].actions[person] is some(done) and done.version is :wrong(mistake) {
        found.push(Sighting { count, person, mistake })
      }

      if park.knowledge(person, count) is :remembered(kept) and kept.version is :wrong(mistake) {
        found.push(Sighting { count, person, mistake })
      }
    }
  }

  found
}

fn gather(all_seen: [Sighting]) -> List<Entry> {
  claim every seen in all_seen {
    any entry in result { lists(entry, seen) }
  }

  claim every entry in result { is_drawn_from(entry, all_seen) }
  claim are_distinct_mistakes(result)

  var found = Map<(Count, Link), Entry>()
  for at, seen in all_seen {
    invariant every key, entry in found { key == (entry.count, entry.origin) }
    invariant every _, entry in found { is_drawn_from(entry, all_seen) }
    invariant every _, entry in found { entry.histories.size > 0 }
    invariant every earlier in all_seen[..at] {
      found.get((earlier.count, earlier.mistake.origin)) is some(entry) and lists(entry, earlier)
    }

    (count, origin) = (seen.count, seen.mistake.origin)
    edit entry = found.get_or_insert((count, origin), Entry { count, origin })
    entry.carriers.push_unique(seen.person)
    entry.histories.push_unique(seen.mistake)
  }

  found.values()
}

spec fn is_drawn_from(entry: Entry, all_seen: [Sighting]) -> Bool {
  (every mistake in entry.histories {
    any seen in all_seen { seen.mistake == mistake and lists(entry, seen) }
  })
    and every person in entry.carriers {
      any seen in all_seen { seen.person == person and lists(entry, seen) }
    }
}

// Somebody did that move wrong that morning, with a mistake that goes back to the same slip.
pub spec fn is_made_in(entry: Entry, morning: Morning) -> Bool {
  any action in morning[entry.count].actions {
    action is some(done) and done.version is :wrong(mistake) and mistake.origin == entry.origin
  }
}

// Each pair of a model and a learner that the mistake passed between.
pub fn Entry.hops(self) -> List<(Person, Person)> {
  claim every from: Person {
    every to: Person {
      result.has((from, to)) == passed_between(@histories, from, to)
    }
  }

  var hops = List<(Person, Person)>()
  for done, mistake in @histories {
    var model = mistake.origin.person
    for at, copier in mistake.copiers {
      invariant model == history.link_at(mistake, at).person
      invariant every from: Person {
        every to: Person {
          hops.has((from, to))
            == (passed_between(@histories[..done], from, to) or has_hop(mistake, at, from, to))
        }
      }

      hops.push_unique((model, copier.person))
      model = copier.person
    }
  }

  hops
}

pub spec fn passed_between(histories: [Mistake], from: Int, to: Int) -> Bool {
  any mistake in histories { has_hop(mistake, mistake.copiers.size, from, to) }
}

// Whether it passed between these two in its first `hops` hops.
spec fn has_hop(mistake: Mistake, hops: Int, from: Int, to: Int) -> Bool {
  any at in 0..hops {
    history.link_at(mistake, at).person == from and mistake.copiers[at].person == to
  }
}

// The last time that the histories have someone make or catch the mistake, if they ever do.
pub fn Entry.last_link(self, person: Person) -> Link? {
  claim match result {
    some(link) => link.person == person and is_last_link(@histories, link)
    none => every link: Link { link.person != person or not has_link(@histories, link) }
  }

  @histories
    .flat_map(mistake => [mistake.origin] + mistake.copiers)
    .filter(link => link.person == person)
    .max_by(link => link.morning)
}

// One of these histories has that person make or catch the mistake on that morning.
pub spec fn has_link(histories: [Mistake], link: Link) -> Bool {
  any mistake in histories { mistake.origin == link or mistake.copiers.has(link) }
}

// And none of them gives that person a later morning.
pub spec fn is_last_link(histories: [Mistake], link: Link) -> Bool {
  has_link(histories, link) and every other: Link {
    if has_link(histories, other) and other.person == link.person { other.morning <= link.morning }
  }
}

// Makes a tip of each inner name that the other drawing has as a species.
import ./drawing { Drawing, InnerName }
import ./refusal { Place }
import ./tree { Species, Tree, has_no_repeats, times_added, tips_of }

pub type Reason =
  | also_at(Place)      // The species is an inner name there too.
  | holds_shared(Text)  // The shared species of this name is beyond it.

// A species that no one tip can stand for.
pub data Unplaceable { name: InnerName, reason: Reason }

// The inner names that are at a tip of the other drawing, and at none of their own.
pub fn shared(own: Drawing, other: Drawing) -> List<InnerName> {
  own.inner_names.filter(
    name => other.spellings.has(name.species) and not own.spellings.has(name.species)
  )
}

// The drawing's tree, with a tip for each of its shared inner names.
//
// Each goes beside the first tip beyond the name. None of the tips there is shared, so trimming
// leaves the new one exactly in the name's place.
pub fn as_tips(own: Drawing, other: Drawing) -> Tree {
  claim if succeeds { has_no_repeats(result) }
  claim if succeeds {
    every species: Species {
      tips_of(result).has(species)
        == (tips_of(own.tree).has(species)
          or (own.shows(species) and tips_of(other.tree).has(species)))
    }
  }

  // No tip beyond a shared inner name is anywhere in the other drawing.
  claim if succeeds {
    every name in shared(own, other) { holds_no_shared_tip(name, own, other) }
  }

  names = shared(own, other)
  refuse_repeats(names)

  tips = own.tree.tips()
  other_inner = Set.of(other.inner_names.map(name => name.species))

  // `holders` has the name that each tip is beyond. A later name with the same tip is beyond it
  // too.
  var holders = Map<Species, Int>(), sisters = Map<Species, Species>()
  for at, name in names {
    invariant every done in names[..at] { holds_no_shared_tip(done, own, other) }
    invariant every tip, _ in sisters { holders.has(tip) }
    invariant every species: Species {
      times_added(tips, sisters, species)
        == Int(any done in names[..at] { done.species == species })
    }

    beyond = tips[name.first_tip..name.end_tip]
    for step, tip in beyond {
      invariant every held, _ in sisters { holders.has(held) }
      invariant every done in beyond[..step] { not sisters.has(done) and not other.shows(done) }

      if holders.get(tip) is some(outer) {
        fail Unplaceable { name: names[outer], reason: :holds_shared(name.spelling) }
      }

      if other.spellings.has(tip) or other_inner.has(tip) {
        fail Unplaceable { name, reason: :holds_shared(own.spellings[tip]) }
      }

      holders[tip] = at
    }

    spec earlier = sisters
    sisters[beyond[0]] = name.species
    proof one_more_sister(tips, earlier, sisters, beyond[0], name.species)
  }

  grown = own.tree.with_sisters(sisters)
  prove every species in tips_of(grown) { tips_of(grown).count_of(species) == 1 } by {
    tree.tip_is_species(grown, species)
  }

  grown
}

spec fn holds_no_shared_tip(name: InnerName, own: Drawing, other: Drawing) -> Bool {
  every at, tip in tips_of(own.tree) {
    if name.first_tip <= at < name.end_tip { not other.shows(tip) }
  }
}

fn refuse_repeats(names: [InnerName]) {
  claim if succeeds {
    every at, name in names {
      every earlier in names[..at] { earlier.species != name.species }
    }
  }

  var places = Map<Species, Place>()
  for name in names {
    if places.get(name.species) is some(first) {
      fail Unplaceable { name, reason: :also_at(first) }
    }

    places[name.species] = name.place
  }
}

proof fn one_more_sister(
  tips: [Species],
  before: Map<Species, Species>,
  after: Map<Species, Species>,
  tip: Species,
  sister: Species,
) {
  require not before.has(tip)
  require every each in tips {
    after.get(each) == if each == tip { some(sister) } else { before.get(each) }
  }

  claim every species: Species {
    times_added(tips, after, species)
      == times_added(tips, before, species) + if species == sister { tips.count_of(tip) } else { 0 }
  }
}

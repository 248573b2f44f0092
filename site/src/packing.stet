// The order in which she dresses.
import ./garments { Garment }

// `layers` runs from the outermost to the innermost. `lost` is what she left at a tour's earlier
// airports.
pub type Packing { pub readonly layers: List<Garment>, pub readonly lost: List<Garment> = [] }
  // She wears everything that she hasn't lost, and nothing twice.
  claim every garment: Garment { @layers.count_of(garment) + @lost.count_of(garment) == 1 }

  // No change of order brings a garment back, or loses one.
  claim every method { @lost == old @lost }

spec fn is_distinct(garments: [Garment]) -> Bool {
  every later in 0..garments.size {
    every earlier in 0..later { garments[earlier] != garments[later] }
  }
}

spec fn has_everything(garments: [Garment]) -> Bool {
  every owned: Garment { garments.has(owned) }
}

spec fn first_mentions(garments: [Garment]) -> [Garment] {
  last = garments.last() else return []
  earlier = garments[..garments.size - 1]
  first_mentions(earlier) + (if earlier.has(last) { [] } else { [last] })
}

// Puts `outer` on the outside, in that order, and everything else underneath. Any list will do,
// even one that was saved by hand, since a repeat is skipped.
pub fn Packing.new(outer: [Garment]) -> Packing {
  claim result.lost.is_empty()

  // A list with no repeats is worn just as it's given.
  claim if is_distinct(outer) { result.layers.starts_with(outer) }
  claim if is_distinct(outer) and has_everything(outer) { result.layers == outer }

  // In any list, a garment's first mention decides its place, and those that are left out follow.
  claim result.layers == first_mentions(outer + Garment.all)

  candidates = outer + Garment.all
  var layers = List<Garment>()
  for at, garment in candidates {
    invariant every owned: Garment {
      layers.count_of(owned) == (if candidates[..at].has(owned) { 1 } else { 0 })
    }

    invariant layers == first_mentions(candidates[..at])
    invariant if is_distinct(outer) {
      if at <= outer.size { layers == outer[..at] } else { layers.starts_with(outer) }
    }

    invariant if is_distinct(outer) and has_everything(outer) and at >= outer.size {
      layers == outer
    }

    if not layers.has(garment) { layers.push(garment) }
  }

  prove every owned: Garment { Garment.all.has(owned) }
  prove every owned: Garment { candidates.has(owned) }
  Packing { layers }
}

pub fn Packing.after_losing(lost: [Garment], layers: [Garment]) -> Packing {
  proved require every garment: Garment { layers.count_of(garment) + lost.count_of(garment) == 1 }
  claim result.layers == layers and result.lost == lost

  Packing { layers, lost }
}

// Puts `outer` on the outside, in that order, but for any that she has lost.
pub fn Packing.with_outermost(take self, outer: [Garment]) -> Packing {
  claim result.lost == old @lost and is_permutation(result.layers, old @layers)

  @layers.sort_by(garment => outer.find(garment) else outer.size)
  self
}

// Moves the layer at `from` so that it ends up at `to`.
pub fn Packing.move(edit self, from: Size, to: Size) {
  require from < @layers.size and to < @layers.size
  claim @layers[to] == old @layers[from]

  // The other layers stay in the same order.
  claim @layers[..to] + @layers[to + 1..] == (old @layers)[..from] + (old @layers)[from + 1..]

  garment = @layers.remove(from)
  @layers.insert(to, garment)
}

spec fn are_names_of(names: [Text], garments: [Garment]) -> Bool {
  names.size == garments.size and every i, name in names { Garment.from_name(name) == garments[i] }
}

// An order is saved by name, so that a garment which has since gone is just skipped.
pub fn Packing.names(self) -> List<Text> {
  claim are_names_of(result, @layers)

  @layers.map(garment => "{garment.name}")
}

pub fn Packing.from_names(names: [Text]) -> Packing {
  claim result.lost.is_empty()

  // An order of all thirty that was saved comes back as it was.
  claim every saved: Packing {
    if saved.lost.is_empty() and are_names_of(names, saved.layers) { result.layers == saved.layers }
  }

  garments = names.filter_map(name => Garment.from_name(name))
  prove if names.all(name => Garment.from_name(name) is not none) { are_names_of(names, garments) }
  prove every saved: Packing {
    if are_names_of(names, saved.layers) { garments == saved.layers }
  }

  prove every saved: Packing { is_distinct(saved.layers) } by { has_no_repeats(saved) }
  Packing(garments)
}

proof fn has_no_repeats(order: Packing) { claim is_distinct(order.layers) }

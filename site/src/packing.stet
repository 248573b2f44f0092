// The order in which she dresses.
import ./garments { Garment }

// `layers` runs from the outermost to the innermost.
pub type Packing { pub readonly layers: List<Garment> }
  // She wears everything that she owns, and nothing twice.
  claim every garment: Garment { @layers.count_of(garment) == 1 }

spec fn is_distinct(garments: [Garment]) -> Bool {
  every later in 0..garments.size { not garments[..later].has(garments[later]) }
}

spec fn first_mentions(garments: [Garment]) -> [Garment] {
  last = garments.last() else return []
  earlier = garments[..garments.size - 1]
  first_mentions(earlier) + (if earlier.has(last) { [] } else { [last] })
}

// Puts `outer` on the outside, in that order, and everything else underneath. Any list will do,
// even one that was saved by hand, since a repeat is skipped.
pub fn Packing.new(outer: [Garment]) -> Packing {
  // A list with no repeats is worn just as it's given.
  claim if is_distinct(outer) { result.layers.starts_with(outer) }

  // In any list, a garment's first mention decides its place, and those that are left out follow.
  claim result.layers == first_mentions(outer + Garment.all)

  candidates = outer + Garment.all
  var layers = List<Garment>()
  for at, garment in candidates {
    invariant every owned: Garment {
      layers.count_of(owned) == (if candidates[..at].has(owned) { 1 } else { 0 })
    }

    invariant layers == first_mentions(candidates[..at])
    invariant if is_distinct(outer) {
      if at <= outer.size { layers == outer[..at] } else { layers.starts_with(outer) }
    }

    if not layers.has(garment) { layers.push(garment) }
  }

  prove every owned: Garment { Garment.all.has(owned) }
  prove every owned: Garment { candidates.has(owned) }
  Packing { layers }
}

// Moves the layer at `from` so that it ends up at `to`.
pub fn Packing.move(edit self, from: Size, to: Size) {
  require from < @layers.size and to < @layers.size
  claim @layers[to] == old @layers[from]

  // The other layers stay in the same order.
  claim @layers[..to] + @layers[to + 1..] == (old @layers)[..from] + (old @layers)[from + 1..]

  garment = @layers.remove(from)
  @layers.insert(to, garment)
}

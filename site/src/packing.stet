// The order in which she dresses.
import ./garments { Garment }

// `layers` runs from the outermost to the innermost.
pub type Packing { pub readonly layers: List<Garment> }
  // She wears everything that she owns, and nothing twice.
  claim every garment: Garment { @layers.count_of(garment) == 1 }

// Puts `outer` on the outside, in that order, and everything else underneath. Any list will do,
// even one that was saved by hand, since a repeat is skipped.
pub fn Packing.new(outer: [Garment]) -> Packing {
  candidates = outer + Garment.all
  var layers = List<Garment>()
  for at, garment in candidates {
    invariant every owned: Garment {
      layers.count_of(owned) == (if candidates[..at].has(owned) { 1 } else { 0 })
    }

    if not layers.has(garment) { layers.push(garment) }
  }

  prove every owned: Garment { Garment.all.has(owned) }
  prove every owned: Garment { candidates.has(owned) }
  Packing { layers }
}

// Moves the layer at `from` so that it ends up at `to`.
pub fn Packing.move(edit self, from: Size, to: Size) {
  require from < @layers.size and to < @layers.size
  claim @layers[to] == old @layers[from]

  garment = @layers.remove(from)
  @layers.insert(to, garment)
}

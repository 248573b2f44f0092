// How running heats her, and how she cools off.

// She wilts at 100, and can't run or hop until she's down to this or peels a layer.
const recovered = 60.0

pub type Effort = resting | aloft | running

pub type Heat { pub readonly level: F64 = 0.0, pub readonly is_wilted: Bool = false }

pub fn Heat.new() -> Heat { Heat {} }

// The change in a second, for the total `warmth` of what she has on.
pub fn heating(effort: Effort, warmth: Int, breathes: Bool, is_chilled: Bool) -> F64 {
  claim if warmth >= 0 { -18.0 <= result <= 1e20 }
  claim if warmth >= 0 and effort == :running and not is_chilled { result >= 0.5 }

  own = match effort {
    :resting => -9.0
    :aloft => -1.0
    :running => 0.5 + F64(warmth) * (if breathes { 0.024 } else { 0.048 })
  }

  if is_chilled { own - 9.0 } else { own }
}

pub fn hop_heat(warmth: Int) -> F64 {
  claim if warmth >= 0 { 1.0 <= result <= 1e20 }

  1.0 + F64(warmth) * 0.035
}

// The change in one step, from a `rate` for each second and a `burst` that comes all at once.
pub fn gain(rate: F64, seconds: F64, burst: F64) -> F64 {
  spec is_in_range = -18.0 <= rate <= 1e20 and 0.001 <= seconds <= 0.05 and 0.0 <= burst <= 1e20
  claim if is_in_range and (burst >= 1.0 or rate >= 0.5) { result >= 0.0001 }

  rate * seconds + burst
}

// More clothes never heat her less.
pub proof fn warmth_heats_her(less: u16, more: u16, breathes: Bool, is_chilled: Bool) {
  require less < more

  claim heating(:running, less, breathes, is_chilled)
    < heating(:running, more, breathes, is_chilled)
  claim hop_heat(less) < hop_heat(more)
}

pub fn Heat.add(edit self, change: F64) {
  claim if 0.0 <= old @level <= 100.0 and change == change { 0.0 <= @level <= 100.0 }
  claim if 0.0 <= old @level < 100.0 and change >= 0.0001 { @level > old @level }

  // She wilts at 100, and stays so down to 60.
  claim @is_wilted == (if old @is_wilted { @level > 60.0 } else { @level == 100.0 })

  @level = (@level + change).clamp(0.0, 100.0)
  @is_wilted = @level >= 100.0 or (@is_wilted and @level > recovered)
}

// The most that peeling a layer of this `warmth` can cool her.
pub fn relief(warmth: Int) -> F64 { 5.0 + 2.0 * F64(warmth) }

// A layer of this `warmth` has come off.
pub fn Heat.vent(edit self, warmth: Int) {
  claim if warmth >= 0 and 0.0 < old @level <= 100.0 { @level < old @level and not @is_wilted }
  claim if warmth >= 0 and 0.0 <= old @level <= 100.0 {
    @level == max(old @level - relief(warmth), 0.0)
  }

  @is_wilted = false
  @add(-relief(warmth))
}

// A layer of this `warmth` has gone back on.
pub fn Heat.struggle(edit self, warmth: Int) { @add(relief(warmth)) }

test "she wilts at 100, and stays so down to 60" {
  var heat = Heat()
  heat.add(99.0)
  expect not heat.is_wilted
  heat.add(5.0)
  expect heat.level == 100.0 and heat.is_wilted
  heat.add(-39.0)
  expect heat.is_wilted
  heat.add(-1.0)
  expect not heat.is_wilted
}

test "peeling revives her at once, and a warmer layer cools her more" {
  var heat = Heat()
  heat.add(100.0)
  heat.vent(1)
  expect heat.level == 93.0 and not heat.is_wilted
  heat.vent(10)
  expect heat.level == 68.0
}

// How running heats her, and how she cools off.

// She wilts at 100, and can't run or hop until she's down to this or peels a layer.
const recovered = 60.0

pub type Effort = resting | aloft | running

pub type Heat { pub readonly level: F64 = 0.0, pub readonly is_wilted: Bool = false }

pub fn Heat.new() -> Heat { Heat {} }

// The change in a second, for the total `warmth` of what she has on.
pub fn heating(effort: Effort, warmth: Int, breathes: Bool, is_chilled: Bool) -> F64 {
  own = match effort {
    :resting => -9.0
    :aloft => -1.0
    :running => 0.5 + F64(warmth) * (if breathes { 0.024 } else { 0.048 })
  }

  if is_chilled { own - 9.0 } else { own }
}

pub fn hop_heat(warmth: Int) -> F64 { 1.0 + F64(warmth) * 0.035 }

pub fn Heat.add(edit self, change: F64) {
  @level = (@level + change).clamp(0.0, 100.0)
  @is_wilted = @level >= 100.0 or (@is_wilted and @level > recovered)
}

// A layer of this `warmth` has come off.
pub fn Heat.vent(edit self, warmth: Int) {
  @is_wilted = false
  @add(-5.0 - 2.0 * F64(warmth))
}

test "she wilts at 100, and stays so down to 60" {
  var heat = Heat()
  heat.add(99.0)
  expect not heat.is_wilted
  heat.add(5.0)
  expect heat.level == 100.0 and heat.is_wilted
  heat.add(-39.0)
  expect heat.is_wilted
  heat.add(-1.0)
  expect not heat.is_wilted
}

test "peeling revives her at once, and a warmer layer cools her more" {
  var heat = Heat()
  heat.add(100.0)
  heat.vent(1)
  expect heat.level == 93.0 and not heat.is_wilted
  heat.vent(10)
  expect heat.level == 68.0
}

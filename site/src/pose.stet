// How she holds herself. This only changes the picture, and never how she moves.

pub type Mood = keen | strained | wilted | delighted

// `angle` is in degrees, `stride` goes round once for every two steps, and `squash` is the share of
// her height that a landing has taken. `billow` runs from 0 to 1 as a skirt fills with air.
pub data Pose {
  angle: F64 = 0.0,
  stride: F64 = 0.0,
  squash: F64 = 0.0,
  billow: F64 = 0.0,
  facing: F64 = 1.0,
  flush: F64 = 0.0,
  mood: Mood = :keen,
}

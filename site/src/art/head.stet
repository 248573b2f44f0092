// Her head, with its center at the origin.
import ../pose { Mood, Pose }

pub const skin: Literal = "#e9b48c"
const hair: Literal = "#5b2f2a"

table mouth(mood: Mood) -> Str {
  :keen      => "M-5 13Q0 17 6 12"
  :strained  => "M-6 14Q0 10 6 14Q0 18-6 14Z"
  :wilted    => "M-4 15a4 5 0 1 0 8 0a4 5 0 1 0-8 0Z"
  :delighted => "M-8 11H8Q0 25-8 11Z"
}

table eyes(mood: Mood) -> Str {
  :keen or :strained => "M-8-1v2M10-1v2"
  :wilted            => "M-12-3l5 3-5 3M12-3l-5 3 5 3"
  :delighted         => "M-12 2q3-6 6 0M6 2q3-6 6 0"
}

pub view Head(pose: Pose) {
  <g stroke="#1c2444" stroke-width="2.2" stroke-linecap="round" stroke-linejoin="round">
    <circle cx="-9" cy="-29" r="11" fill={hair}/>
    <circle r="26" fill={hair}/>
    <path d="M-23 2Q-8-4 6-17Q14-6 24-3A23.5 23.5 0 1 1-23 2Z" fill={skin} stroke-width="1.5"/>
    <path
      d="M-23 2Q-8-4 6-17Q14-6 24-3A23.5 23.5 0 1 1-23 2Z"
      fill="#f0301e"
      stroke="none"
      opacity={0.6 * pose.flush}
    />
    <g transform="translate(2 2)">
      <path d="M-17 10h1M17 10h1" stroke="#ee6f66" stroke-width="7" opacity="0.7"/>
      <circle cx="-9" r="7.5" fill="#fff" fill-opacity="0.75" stroke-width="1.8"/>
      <circle cx="9" r="7.5" fill="#fff" fill-opacity="0.75" stroke-width="1.8"/>
      <path
        d={eyes(pose.mood)}
        fill="none"
        stroke-width={if pose.mood is :keen | :strained { 4.0 } else { 2.0 }}
      />
      <path
        d={mouth(pose.mood)}
        fill={if pose.mood == :keen { "none" } else { "#8c2330" }}
        stroke-width="1.8"
      />
    </g>
    if pose.flush > 0.55 {
      <path
        class="sweat"
        d="M-34-22q-9 12 0 13t0-13M34-30q-9 12 0 13t0-13M44-8q-8 10 0 11t0-11"
        fill="#8fdcff"
        stroke-width="1.5"
      />
    }
  </g>
}

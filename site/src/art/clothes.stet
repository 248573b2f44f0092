// Garments as they look when nobody is wearing them, in a square from -20 to 20.
import ../garments { Cut, Fabric, Garment }

table outline(cut: Cut) -> Str {
  :coat     => "M-5-17 0-13 5-17 12-14 19 5 14 7 10-4 12 18H-12L-10-4-14 7-19 5-12-14Z"
  :sweater  => "M-5-14Q0-9 5-14L12-12 20 7 15 9 10-2V14H-10V-2L-15 9-20 7-12-12Z"
  :shirt    => "M-5-14Q0-8 5-14L12-12 19-4 13 1 10-2V15H-10V-2L-13 1-19-4-12-12Z"
  :vest     => "M-5-16 0-9 5-16 10-14Q9-4 13-2V16H-13V-2Q-9-4-10-14Z"
  :poncho   => "M-5-11Q-7-18 0-18T5-11L19 7 0 18-19 7Z"
  :skirt    => "M-7-12H7L18 11Q0 19-18 11Z"
  :dress    => "M-7-18H-4Q0-12 4-18H7L5-4 17 15Q0 21-17 15L-5-4Z"
  :trousers => "M-10-17H10L13 18H3L0-4-3 18H-13Z"
  :scarf    => "M-12-12Q0-20 12-12L11-5 14 14 6 15 3-3H-1L-4 18-12 17-9-5Z"
}

table texture(fabric: Fabric) -> Str {
  :slick  => "M-6-6V3M-6 7V9"
  :wool   => "M-8-7l2.7 3 2.6-3 2.7 3 2.7-3 2.6 3 2.7-3"
  :padded => "M-9-7Q0-4 9-7M-10 0Q-6 2-3 1M3 1Q6 2 10 0M-10 7Q-7 9-4 8M4 8Q7 9 10 7"
  :floaty => "M-3-1-8 12M0-1V14M3-1 8 12"
  :cotton => "M3-6H7V-2H3Z"
}

pub view Flat(garment: Garment) {
  <path
    d={outline(garment.cut)}
    fill={garment.color}
    stroke="#1c2444"
    stroke-width="1.6"
    stroke-linejoin="round"
  />
  <path
    d={texture(garment.fabric)}
    fill="none"
    stroke="#fff"
    stroke-opacity="0.75"
    stroke-width="1.5"
    stroke-linecap="round"
  />
}

pub view GarmentIcon(garment: Garment) {
  <svg class="garment-icon" viewBox="-21 -21 42 42" aria-hidden="true">
    <Flat garment={garment}/>
  </svg>
}

pub view FabricTag(fabric: Fabric) {
  <span class="fabric fabric-{fabric.name}" data-tip={fabric.effect}>
    "{fabric.label} {fabric.knack}"
  </span>
}

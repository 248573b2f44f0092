// The garments that she still has on.
import ../art/clothes { GarmentIcon }
import ../garments { Garment, total_price }
import ../score { dollars }

pub view Kept(worn: [Garment], is_aboard: Bool) {
  <section class="panel kept">
    <hgroup>
      <h2>
        if is_aboard { "On the plane" } else { "Still wearing" }
      </h2>
      <p>"{worn.size.with_noun("garment", "garments")}, worth {dollars(total_price(worn))}"</p>
    </hgroup>
    if worn.is_empty() { <p>"Just the leotard."</p> }
    <ul>
      for garment in worn { <li><GarmentIcon garment={garment}/>{garment.label}</li> }
    </ul>
  </section>
}

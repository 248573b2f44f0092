// Whether she's drawn clear of a doorway, going by the transforms that are on the page.
import test_tabs { BrowserTab, css, wait }

import ../garments { Garment }
import ../routes { TourNumber, route_of }
import ../screens/playing { drawn_at, her_x, open_tour, set_off_without, start_run, tip }
import ../touring { tour_after }
import ../vector { Vector, point }

with test_tabs

fn numbers(text: Str) -> List<F64> { text.split(' ').list().filter_map(part => part.to_float()) }

// Where `points` end up, once these elements, from the outermost in, have transformed them.
fn placed(tab: BrowserTab, selectors: [Text], take points: List<Vector>) -> List<Vector> {
  transforms = selectors.map(selector => tab.attribute(css(selector), "transform") else "")
  for step in reverse transforms.join("").split(')').list() {
    (name, some(inside)) = step.trim().cut('(') else continue
    given = numbers(inside)
    (first, last) = (given[0], given[given.size - 1])
    (sine, cosine) = (first.to_radians().sin(), first.to_radians().cos())
    points = points.map(at => match name {
      "translate" => at + point(first, last)
      "scale" => point(at.x * first, at.y * last)
      "rotate" => point(at.x * cosine - at.y * sine, at.x * sine + at.y * cosine)
      else => panic("it has another form")
    })
  }

  points
}

fn disc(x: F64, y: F64, radius: F64) -> List<Vector> {
  List.filled_by(72, i => {
    angle = F64(i * 5).to_radians()
    point(x + radius * angle.cos(), y + radius * angle.sin())
  })
}

// Her groups are her two legs, her two arms, her bulk and her neck.
fn group(number: Int) -> List<Text> { [".her", ".traveler", ".traveler > :nth-child({number})"] }

// Her head and her bun, with their outlines.
fn head(tab: BrowserTab) -> List<Vector> {
  selectors = group(6) + [".traveler > :nth-child(6) > g"]
  placed(tab, selectors, disc(0.0, 0.0, 27.1) + disc(-9.0, -29.0, 12.1))
}

// All that could stick out: her head, shoes, hands, boarding pass, bulk and any hem.
fn outline(tab: BrowserTab) -> List<Vector> {
  shoe = disc(21.0, -1.0, 1.3) + disc(-9.0, -1.0, 1.3)
  hand = disc(17.0, 0.0, 9.3)
  pass = disc(30.0, -32.0, 1.0) + disc(30.0, 0.0, 1.0)
  bulk = disc(0.0, 0.0, 103.5) + hem(tab)
  head(tab)
    + placed(tab, group(1), shoe)
    + placed(tab, group(2), shoe)
    + placed(tab, group(3), hand)
    + placed(tab, group(4), hand + pass)
    + placed(tab, group(5) + [".bulk"], bulk)
}

// A hem's two corners, and the scallops beside them.
fn hem(tab: BrowserTab) -> List<Vector> {
  selector = css(".bundle > path[d^='M-96-26']")
  if tab.count(selector) == 0 { return [] }
  [reach, edge, ..] = numbers((tab.attribute(selector, "d") else "").cut_text(" -12 ").1 else "")
    else panic("it has another form")
  [-reach, reach].flat_map(x => disc(x, edge, 1.5) + disc(x * 5.0 / 6.0, edge + 13.0, 1.5))
}

// Lisbon's Security is at 99 m. Its wall is drawn from 12 cm before that to 60 cm after.
const security = 9900.0

fn in_the_wall(tab: BrowserTab, points: [Vector]) -> List<Vector> {
  lintel = drawn_at(tab, ".arch[transform^='translate(9900 ']").1
  points.filter(at => security - 12.0 <= at.x <= security + 60.0 and at.y < lintel)
}

// Holds Run until she's within a tenth of a second's travel of `x`.
fn run_to(tab: BrowserTab, x: F64) {
  tab.set_frame_rate(10)
  tab.key_down("right")
  while her_x(tab) < x - 60.0 { wait(100ms) }
  tab.set_frame_rate(40)
}

fn expect_a_clean_pass(tab: BrowserTab) {
  while her_x(tab) < security + 300.0 {
    wait(25ms)
    expect in_the_wall(tab, outline(tab)).first() == none
  }
}

test "at 248 cm she passes Security's 250 cm with no part of her in the wall" {
  set_time_limit(480s)
  tab = start_run()
  tab.press("down")
  run_to(tab, security - 800.0)
  tab.press("down")
  expect tab.texts(css(".width dd")) == ["248 cm"]
  expect_a_clean_pass(tab)
}

// A late peel leaves her still turned over from rolling in the sweater.
test "an exact fit is drawn clear of the wall, in any fabric and however she's turned" {
  set_time_limit(240s)
  (outer, peels_at) = each(
    (Garment.raincoat, 800.0),
    (Garment.scarf, 800.0),
    (Garment.duvet, 100.0),
    (Garment.tee, 200.0),
    (Garment.skirt, 100.0),
    (Garment.gown, 200.0),
  )
  tab = start_run(outer: [:sweater, :blazer, outer])
  run_to(tab, security - peels_at)
  for _ in 0..2 { tab.press("down") }
  expect tab.texts(css(".width dd")) == ["250 cm"]
  expect_a_clean_pass(tab)
}

test "stopped at a doorway, she keeps her head out of the wall, and doesn't look as if she fits" {
  set_time_limit(480s)
  tab = start_run(outer: [:sweater, :tee])
  run_to(tab, security - 800.0)
  tab.press("down")
  for _ in 0..160 {
    wait(25ms)
    expect in_the_wall(tab, head(tab)).first() == none
  }

  // The floor is at -450, so the lintel is at -700.
  expect tip(tab) == "She's 3 cm too wide for Security. Peel!"
  expect outline(tab).any(at => at.y < -700.0)
}

test "she's drawn clear of a tour's narrowest doorways too" {
  set_time_limit(480s)
  worn: List<Garment> = each([], [:tee], [:skirt], [:scarf, :tee], [:gown, :duvet, :parka, :vest])

  // This finds a Cairo whose Security is where Lisbon's is.
  var number: TourNumber = 1
  while route_of(number, :cairo)[..3] != [:walkway, :corridor, :security] { number += 1 }
  lost = Garment.all.filter(garment => garment != :ski_pants and not worn.has(garment))
  tab = open_tour(saved: tour_after([lost], number: number))

  // The ski pants are 10 cm, so she's an exact fit without them.
  set_off_without(tab, [:ski_pants])
  run_to(tab, security - 250.0)
  expect_a_clean_pass(tab)
}

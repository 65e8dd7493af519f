// A mound's card, as the page shows it.
import test_tabs { BoundingBox, css, wait }
import ./life/land { distance }
import ./look/ants { Figure }
import ./spotting
import ./viewing { Viewing }

// viewing.tests says why these tests set a time limit.
with test_tabs

fn has_blue_halo(page: Viewing, ant: Figure) -> Bool {
  color = page.color_at(ant.at + ant.heading.perpendicular() * (2.4 * ant.size))
  color.b > color.r + 20
}

test "tapping a mound shows its figures, and marks just its own ants" {
  set_time_limit(16m)
  page = viewing.open()
  mound = page.world.habitat.colony.mounds[1]
  page.use_tool("Fell", page.world.habitat.sites[1].at)
  expect page.tab.texts(css(".mound-card h2")) == ["Bilberry End"]
  figures = page.tab.texts(css(".mound-card dd"))
  expect figures[0] == "{mound.residents}" and figures[5] == mound.needles.with_commas()
  expect figures[4] == (F64(mound.food) / F64(mound.residents)).to_fixed(2)

  page.redraw()
  ants_in_view = spotting.uncovered_ants(page, chosen: 1).filter(ant => not ant.is_settler)
  own = ants_in_view.filter(ant => ant.is_marked)
  others = ants_in_view.filter(ant => own.all(marked => distance(marked.at, ant.at) > 20))
  expect own.size >= 3 and own[..3].all(ant => has_blue_halo(page, ant))
  expect not others[..8].any(ant => has_blue_halo(page, ant))

  page.tab.click("Close")
  expect page.tab.count(css(".mound-card")) == 0
}

test "a card says what its mound is doing, and the news has the latest founding first" {
  set_time_limit(16m)
  var page = viewing.open(width: 1280, height: 800)
  tab = page.tab
  for (mound, doing) in [
    ("Needle Hill", "Leaving for Moss Heights"),
    ("Bilberry End", "Foraging and building"),
    ("Resin Green", "Mustering settlers"),
  ] {
    tab.press_in(mound, "enter")
    expect page.card() == mound and tab.texts(css(".doing")) == [doing]
  }

  expect tab.texts(css(".mound-card dd"))[..7] == ["222", "178", "11", "76", "0.62", "592", "15%"]

  page.play_until(230)
  expect tab.texts(css(".doing")) == ["Sending settlers to Cowberry Close"]
  expect tab.texts(css(".news li")) == [
    "Resin Green has founded Cowberry Close.",
    "Bilberry End has founded Amber Row.",
    "Needle Hill has founded Lichen Park.",
  ]
}

test "a card says who feeds its mound and whom that feeds, and a pause holds the figures" {
  set_time_limit(16m)
  page = viewing.open()
  page.tab.click("Needle Hill")
  page.tab.set_frame_rate(4)
  expect page.tab.texts(css(".supplies dt")) == ["From trees", "From neighbors", "To neighbors"]
  for _ in 0..2 {
    expect page.totals() == ["260", "309", "22"]
    expect page.rows("From neighbors")
      == "Bilberry End 78, Resin Green 63, Fern Rise 61, Lichen Park 40, Cone Cross 33, "
        + "Moss Heights 29, Amber Row 5"
    expect page.rows("To neighbors") == "Amber Row 11, Lichen Park 7, Cone Cross 3, Bilberry End 1"
    wait(5s)
  }
}

test "pressing a neighbor's name opens its card, by pointer or by keyboard" {
  set_time_limit(16m)
  page = viewing.open()
  tab = page.tab
  tab.click("Needle Hill")
  if each(true, false) {
    tab.click("Bilberry End 78")
  } else {
    tab.press_in("Bilberry End 78", "enter")
  }

  wait(50ms)
  expect tab.texts(css(".mound-card h2")) == ["Bilberry End"]
  expect page.totals() == ["389", "54", "148"]
  expect page.rows("From neighbors")
    == "Resin Green 37, Moss Heights 8, Amber Row 4, Cone Cross 4, Needle Hill 1"
  expect page.rows("To neighbors").starts_with("Needle Hill 78, ")

  // The keyboard carries on from the top of the new card.
  tab.press("tab")
  expect tab.is_focused("Resin Green 37")
}

test "a neighbor's name keeps the focus while the list is put in a new order" {
  set_time_limit(16m)
  var page = viewing.open()
  page.tab.click("Needle Hill")
  page.tab.focus("Bilberry End 1")
  page.play_until(289)
  expect page.tab.is_focused("Bilberry End 31")
}

fn is_within(inner: BoundingBox, outer: BoundingBox) -> Bool {
  outer.x <= inner.x
    and inner.x + inner.width <= outer.x + outer.width
    and outer.y <= inner.y
    and inner.y + inner.height <= outer.y + outer.height
}

test "a long card scrolls to every row, and leaves the controls and half an upright phone clear" {
  set_time_limit(16m)
  (width, height, is_touch) = each(
    (390, 800, false),
    (844, 390, false),
    (320, 568, false),
    (667, 375, false),
    (390, 800, true),
    (844, 390, true),
  )
  tab = viewing.open(width: width, height: height, is_touch: is_touch).tab
  tab.press_in("Needle Hill", "enter")
  window = BoundingBox { x: 0, y: 0, width: F64(width), height: F64(height) }
  card = tab.bounding_box(css(".mound-card"))
  button = tab.bounding_box("Send for food")
  tab.click("Send for food")
  wait(50ms)
  expect is_within(button, card) and tab.bounding_box(css(".send[aria-disabled=true]")) == button
  expect is_within(card, window) and (width > height or card.height <= window.height / 2)
  controls = tab.bounding_boxes(css(".toolbar .glass"))
  for k, control in controls {
    expect not controls[..k].any(other => other.overlaps(control))
    expect is_within(control, window) and not control.overlaps(card)
  }

  rows = css(".mound-card dt, .share")
  var is_seen = List.filled(7 + 3 + 11, false)
  expect tab.count(rows) == is_seen.size
  for _ in 0..12 {
    shown = tab.bounding_box(css("#figures"))
    for k, row in tab.bounding_boxes(rows) {
      if is_within(row, shown) and is_within(row, card) { is_seen[k] = true }
    }

    tab.scroll_by(css("#figures"), 0, 50)
  }

  expect is_seen.all(seen => seen) and is_within(tab.bounding_box("Close"), card)

  // The next card starts at its top.
  tab.click("Bilberry End 1")
  expect is_within(tab.bounding_box(css(".doing")), tab.bounding_box(css("#figures")))
}

// Ruins' signs and cards, as the page shows them.
import shading { vec2 }
import test_tabs { css, wait }
import ./viewing

// viewing.tests says why these tests set a time limit.
with test_tabs

test "a card stays open when its mound is abandoned, and closes for good when the ruin has gone" {
  set_time_limit(16m)
  var page = viewing.open()
  tab = page.tab
  tab.click("Needle Hill")
  page.play_until(249)
  expect tab.texts(css(".mound-card h2, .mound-card .doing")) == ["Needle Hill", "Abandoned"]

  page.play_until(289)
  ruin = page.world.habitat.colony.mounds[0]
  expect tab.texts(css(".sign.ruin")) == ["Needle Hill (ruin)"]
  expect page.tally()[1] == "11" and tab.count(css(".sign")) == 12
  expect tab.count(css(".gauge")) == 11 and tab.count(css(".ruin .gauge")) == 0
  expect tab.texts(css(".mound-card dl div"))[..2]
    == ["Food left {ruin.food}", "Needles left {ruin.needles}"]
  expect page.totals() == ["31", "47", "174"]
  expect page.rows("To neighbors")
    == "Moss Heights 67, Bilberry End 31, Cone Cross 24, Resin Green 15, Amber Row 13, Fern Rise 9, "
      + "Lichen Park 9, Sorrel Gardens 6"

  page.play_until(439)
  expect tab.count(css(".sign", showing: "Needle Hill")) == 0 and tab.count(css(".mound-card")) == 0

  page.play_until(451)
  expect page.world.habitat.sites[0].name == "Thatch Rise" and tab.is_visible("Thatch Rise")
  expect tab.count(css(".mound-card, .sign[aria-pressed=true]")) == 0
}

test "a ruin's sign opens its card, but a tap on its hump uses the tool" {
  set_time_limit(16m)
  var page = viewing.open()
  page.hold_still()
  page.play_until(289)
  page.tab.set_frame_rate(60)
  wait(300ms)
  page.use_tool("Fell", page.world.habitat.sites[0].at - vec2(0, 10))
  expect page.tab.is_visible("There's no tree there to fell.")
  expect page.tab.count(css(".mound-card")) == 0

  page.tab.click("Needle Hill (ruin)")
  wait(50ms)
  expect page.tab.texts(css(".mound-card h2, .mound-card .doing")) == ["Needle Hill", "Abandoned"]
}

test "a ruin that has gone stays in its neighbors' figures, and a new mound inherits nothing" {
  set_time_limit(16m)
  var page = viewing.open()
  tab = page.tab
  page.play_until(508)
  expect tab.count(css(".sign", showing: "Juniper End")) == 0

  page.play_until(516)
  tab.press_in("Larch Heights", "enter")
  expect page.totals() == ["0", "0", "0"] and tab.count(css(".share")) == 0
  tab.press("s")
  expect tab.count(css(".arrow, .line")) == 0

  tab.press_in("Heather Vale (ruin)", "enter")
  expect tab.texts(css("ul[aria-label='From neighbors'] .gone")) == ["Juniper End (gone) 21"]
  expect tab.count(css("button", showing: "(gone)")) == 0

  // Its trees have their lines, but its only neighbor has gone.
  expect tab.count(css(".line")) > 0 and tab.count(css(".arrow")) == 0
  page.play_until(527)
  expect page.rows("From neighbors").contains("Juniper End (gone)")
  page.play_until(528)
  expect not page.rows("From neighbors").contains("Juniper End")
}

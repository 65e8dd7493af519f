// One tap does one thing at most, and two fingers make no tap.
import test_tabs { BrowserTab, css, wait }
import ./life/tools { Tool }
import ./viewing { anywhere }

// viewing.tests says why these tests set a time limit.
with test_tabs

// At 1280 by 800, Fell says here that there's no tree, which shows that it has been used.
const bare_ground = (545.0, 410.0)

test "a finger on the ground uses no tool if another was down meanwhile, wherever that was" {
  set_time_limit(16m)
  page = viewing.open(width: 1280, height: 800, is_touch: true)
  tab = page.tab
  tab.press("f")
  tab.press_in("Needle Hill", "enter")
  (lands, lifts) = (each([0, 1], [1, 0]), each([0, 1], [1, 0]))
  for other in page.middles("canvas, .glass, .sign, .send, button[aria-label='Close']") {
    places = [bare_ground, other]
    for k in lands {
      tab.finger_down(anywhere, places[k].0, places[k].1, finger: k + 1)
    }

    for k in lifts { tab.finger_up(finger: k + 1) }
    expect page.refused_tools().is_empty()
    expect page.card() == "Needle Hill" and tab.is_visible("Send for food")
  }

  tab.finger_down(anywhere, bare_ground.0, bare_ground.1)
  tab.finger_up()
  expect page.refused_tools() == [:axe]
}

// A browser follows a tap with a click, on whatever is under the finger by then. A slow device
// draws the card in between, but a test's frames can't come there. So the keys open it just before.
fn tap_as_card_opens(tab: BrowserTab, x: F64, y: F64, mound: Str) {
  tab.finger_down(anywhere, x, y)
  tab.press_in(css(".sign", text: mound), "enter")
  tab.finger_up()
  wait(50ms)
}

test "a tap on a mound opens its card and does no more, however soon the card is there" {
  set_time_limit(16m)
  page = viewing.open(width: 390, height: 800, is_touch: true)
  tab = page.tab
  (mound, x, y) = each(("Cone Cross", 322.0, 64.0), ("Needle Hill", 213.0, 375.0))
  tap_as_card_opens(tab, x, y, mound)
  expect page.card() == mound and tab.is_visible("Send for food")

  tab.tap("Close")
  tab.finger_down(anywhere, x, y)
  tab.finger_up()
  wait(1s)
  expect page.card() == mound and tab.is_visible("Send for food")

  tab.tap("Send for food")
  wait(50ms)
  expect tab.texts(css(".send"))[0].ends_with(": 20 to go")
}

test "a finger presses no button of a card that wasn't there when it landed, whatever it landed on" {
  set_time_limit(16m)
  page = viewing.open(width: 390, height: 800, is_touch: true)
  tab = page.tab
  tab.press_in("Lichen Park", "enter")
  card = tab.bounding_box(css(".mound-card"))
  buttons = page.middles(".mound-card button").filter(((_, y)) => y < card.y + card.height)
  expect buttons.size >= 3
  for (x, y) in buttons {
    tab.press_in("Close", "enter")
    tap_as_card_opens(tab, x, y, "Lichen Park")
    expect page.card() == "Lichen Park" and tab.is_visible("Send for food")
  }

  // A tap on a sign opens that sign's card, though "Send for food" has come between.
  tab.press_in("Close", "enter")
  page.drag(200, 500, 120, buttons[1].1 - 446, true)
  sign = tab.bounding_box("Needle Hill")
  tap_as_card_opens(tab, sign.x + sign.width / 2, sign.y + sign.height / 2, "Lichen Park")
  expect page.card() == "Needle Hill" and tab.is_visible("Send for food")
  tab.press_in("Lichen Park", "enter")
  expect tab.is_visible("Send for food")
}

test "a tap that closes the field guide or a card does nothing to what was behind it" {
  set_time_limit(16m)
  var page = viewing.open(width: 1280, height: 800, is_touch: true)
  tab = page.tab
  tab.press("f")
  for (x, y) in [(40.0, 400.0), page.middles(".sign").last() else panic("no signs")] {
    tab.press("?")
    guide = tab.bounding_box(css("dialog"))
    tab.finger_down(css("dialog"), x - guide.x, y - guide.y)
    tab.finger_up()
    expect page.refused_tools().is_empty() and page.card() is none and tab.count(css("dialog")) == 0
  }

  tab.press("c")
  tab.tap("Needle Hill")
  tab.tap("Close")
  wait(50ms)
  expect page.card() is none
  page.expect_untouched()
}

// A browser counts a finger that's just beside a button as on it.
test "a tap at any distance from a sign opens its card or uses the tool, and never both" {
  set_time_limit(16m)
  page = viewing.open(width: 1280, height: 800, is_touch: true)
  tab = page.tab
  tab.set_frame_rate(4)
  tab.press("f")
  sign = tab.bounding_box("Bilberry End")
  for gap in [-3.0, 1.0, 4.0, 8.0, 14.0, 30.0] {
    tab.finger_down(anywhere, sign.x + sign.width + gap, sign.y + 14)
    tab.finger_up()
    wait(300ms)
    is_open = page.card() == "Bilberry End"
    expect page.refused_tools() == (if is_open { [] } else { [Tool.axe] })
    if is_open { tab.press_in("Close", "enter") } else { wait(3s) }
  }
}

// "Send for food", as the page shows it. life/sending.tests follows the ants themselves.
import test_tabs { css, wait }
import ./viewing { Viewing }

// viewing.tests says why these tests set a time limit.
with test_tabs

fn button_of(page: Viewing) -> Text { page.tab.texts(css(".send")).join("") }

// Opens a mound's card and presses its button, and waits for a frame.
fn send(page: Viewing, mound: Str) {
  page.tab.press_in(mound, "enter")
  page.tab.press_in("Send for food", "enter")
  wait(300ms)
}

test "a press shows at once during a pause, changes no figure, and outlasts its card" {
  set_time_limit(16m)
  var page = viewing.open()
  tab = page.tab
  page.use_tool("Aphids", page.world.habitat.sites[1].at)
  figures = tab.texts(css("dd"))
  match each("pointer", "enter", "space") {
    "pointer" => tab.click("Send for food")
    key => tab.press_in("Send for food", key)
  }

  wait(20ms)
  label = "Fetching from Needle Hill: 20 to go"
  expect button_of(page) == label and tab.is_disabled(label) and tab.is_focused(label)

  tab.set_frame_rate(4)
  wait(5s)
  tab.press("enter")
  wait(300ms)
  expect button_of(page) == label and tab.texts(css("dd")) == figures

  tab.click("Close")
  page.play_until(229)
  tab.press_in("Bilberry End", "enter")
  expect button_of(page).starts_with("Fetching from Needle Hill: ") and button_of(page) != label

  // A press now would begin again from 20, if it were heard.
  part_way = button_of(page)
  tab.press_in(css(".send"), "enter")
  wait(300ms)
  expect button_of(page) == part_way

  page.play_until(233)
  expect button_of(page) == "Send for food" and not tab.is_disabled("Send for food")
  expect tab.is_focused("Send for food")
}

test "each mound's button has its own count, which waits for the settlers" {
  set_time_limit(16m)
  var page = viewing.open()
  send(page, "Resin Green")
  send(page, "Bilberry End")
  page.play_until(233)
  expect button_of(page) == "Send for food"
  page.tab.press_in("Resin Green", "enter")
  expect button_of(page) == "Fetching from Needle Hill: 20 to go"
  page.play_until(254)
  expect button_of(page) == "Send for food"
}

test "the drops that are fetched are on both cards and on the map" {
  set_time_limit(16m)
  var page = viewing.open()
  tab = page.tab
  page.play_until(259)
  send(page, "Heather Vale")
  expect button_of(page) == "Fetching from Bilberry End: 20 to go"

  page.play_until(289)
  tab.press("s")

  // Foragers go there of their own accord too, so there are more than 20.
  expect page.rows("From neighbors") == "Bilberry End 31, Cone Cross 11"
  expect page.rows("To neighbors").contains("Bilberry End 1")
  expect page.arrows()[0].starts_with("Bilberry End to Heather Vale, 30")
  tab.press_in("Bilberry End", "enter")
  expect page.rows("To neighbors").contains("Heather Vale 31")
}

test "a press says so if no neighbor has any food, and the forest goes on as it would have" {
  set_time_limit(16m)
  var page = viewing.open()
  page.play_until(460)
  send(page, "Heather Vale")
  expect page.tab.is_visible("No neighbor has any food.") and button_of(page) == "Send for food"
  page.play_until(1200)
  page.expect_opening_forest_at_1200()
}

test "the button goes when its mound is abandoned" {
  set_time_limit(16m)
  var page = viewing.open()
  page.play_until(1080)
  send(page, "Juniper Row")
  page.play_until(1083)
  expect button_of(page) == "Fetching from Cowberry Rise: 20 to go"
  page.play_until(1100)
  expect page.tab.texts(css(".mound-card h2, .mound-card .doing")) == ["Juniper Row", "Abandoned"]
  expect page.tab.count(css(".send")) == 0
}

test "the field guide explains the button" {
  set_time_limit(16m)
  tab = viewing.open().tab
  tab.click("Field guide")
  expect tab.has_text(
    css("dialog"),
    "“Send for food”, on a mound’s card, sends its next 20 workers",
  )
}

// The field guide in windows that are too short for it.
import test_tabs { BrowserTab, css, wait }
import ./viewing

with test_tabs

// Whether the whole height of something is inside the guide's box, and the window.
fn is_in_view(tab: BrowserTab, target: Str, height: Int) -> Bool {
  (box, guide) = (tab.bounding_box(target), tab.bounding_box(css(".guide")))
  max(guide.y, 0) <= box.y and box.y + box.height <= min(guide.y + guide.height, F64(height))
}

fn is_at_top(tab: BrowserTab, height: Int) -> Bool {
  first = tab.bounding_box(css(".guide h2 + p"))
  is_in_view(tab, css(".guide h2"), height) and first.y + 20 < F64(height)
}

test "the field guide opens at its top, and the keys can read it all and close it" {
  set_time_limit(16m)
  (width, height) = each((1280, 600), (1366, 650), (844, 390), (390, 660))
  tab = viewing.open(width: width, height: height).tab
  tab.press_in("Field guide", "enter")
  wait(300ms)
  expect is_at_top(tab, height)

  for _ in 0..20 { tab.press("down") }
  expect is_in_view(tab, css(".guide footer"), height)
  for button in ["Start a new forest", "Back to the ants"] {
    tab.press("tab")
    expect tab.is_focused(button) and is_in_view(tab, button, height)
  }

  tab.press("escape")
  expect tab.count(css("dialog")) == 0
  tab.press("?")
  wait(300ms)
  expect is_at_top(tab, height)

  tab.press("enter")
  wait(50ms)
  expect tab.count(css("dialog")) == 0
}

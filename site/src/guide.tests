// The field guide, and starting a new forest from it.
import test_tabs { BrowserTab, css, wait }
import ./viewing

// viewing.tests says why these tests set a time limit.
with test_tabs

// Whether the whole height of something is inside the guide's box, and the window.
fn is_in_view(tab: BrowserTab, target: Str, height: Int) -> Bool {
  (box, guide) = (tab.bounding_box(target), tab.bounding_box(css(".guide")))
  max(guide.y, 0) <= box.y and box.y + box.height <= min(guide.y + guide.height, F64(height))
}

fn is_at_top(tab: BrowserTab, height: Int) -> Bool {
  first = tab.bounding_box(css(".guide h2 + p"))
  is_in_view(tab, css(".guide h2"), height) and first.y + 20 < F64(height)
}

test "the field guide opens at its top, and the keys can read it all and close it" {
  set_time_limit(16m)
  (width, height) = each((1280, 600), (1366, 650), (844, 390), (390, 660))
  tab = viewing.open(width: width, height: height).tab
  tab.press_in("Field guide", "enter")
  wait(300ms)
  expect is_at_top(tab, height)

  for _ in 0..20 { tab.press("down") }
  expect is_in_view(tab, css(".guide footer"), height)
  for button in ["Start a new forest", "Back to the ants"] {
    tab.press("tab")
    expect tab.is_focused(button) and is_in_view(tab, button, height)
  }

  tab.press("escape")
  expect tab.count(css("dialog")) == 0
  tab.press("?")
  wait(300ms)
  expect is_at_top(tab, height)

  tab.press("enter")
  wait(50ms)
  expect tab.count(css("dialog")) == 0
}

// Whatever has the focus mustn't be out of sight either, or Enter would press an unseen button.
fn expect_opened_well(tab: BrowserTab, height: Int) {
  wait(300ms)
  dialog = tab.bounding_box(css("dialog:focus-within"))
  for target in [css("dialog:focus-within h2"), css("dialog :focus")] {
    box = tab.bounding_box(target)
    expect 0 <= dialog.y <= box.y and box.y + box.height <= dialog.y + dialog.height <= F64(height)
  }
}

test "every dialog opens with its title and its focus in view, in any window, however it's opened" {
  set_time_limit(16m)
  tab = viewing.open().tab
  tab.set_frame_rate(4)
  for width in [320, 844, 1920] {
    for k, height in [280, 390, 520, 700, 1080] {
      tab.resize(width, height)
      match k % 3 {
        0 => tab.press("?")
        1 => tab.click("Field guide")
        else => tab.tap("Field guide")
      }

      expect_opened_well(tab, height)
      tab.press_in("Start a new forest", "enter")
      expect_opened_well(tab, height)
      for _ in 0..2 { tab.press("escape") }
    }
  }
}

test "the field guide can start a new forest, but only once the viewer has agreed" {
  set_time_limit(16m)
  page = viewing.open()
  tab = page.tab
  (signs, figures) = (tab.bounding_boxes(css(".sign")), page.tally())
  tab.click("Field guide")
  expect tab.has_text(css("dialog"), "Amber ants")
  for key in ["enter", "escape"] {
    tab.click("Start a new forest")
    wait(50ms)
    expect tab.is_visible("This forest will be lost, and can’t be got back.")
    expect tab.is_focused("Keep this forest")
    expect tab.bounding_boxes(css(".sign")) == signs and page.tally() == figures

    tab.press(key)
    wait(50ms)
    expect tab.count(css("dialog")) == 1 and tab.is_focused("Start a new forest")
    expect tab.bounding_boxes(css(".sign")) == signs and page.tally() == figures
  }

  tab.click("Start a new forest")
  tab.click("Start again")
  wait(50ms)
  expect tab.count(css("dialog")) == 0 and page.tally() != figures
}

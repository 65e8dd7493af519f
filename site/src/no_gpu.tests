// A browser that has no GPU, or takes it away for a while.
import test_tabs { css, open_tab, wait }
import ./spotting
import ./viewing

// viewing.tests says why these tests set a time limit.
with test_tabs

test "a browser with no GPU is told so" {
  tab = open_tab("/")
  expect tab.is_visible("This page needs WebGPU.")
}

test "the same world is drawn again after the GPU has been lost" {
  set_time_limit(16m)
  page = viewing.open()
  page.tab.lose_gpu(missing_for: 3s)
  page.tab.set_frame_rate(4)
  wait(10s)
  page.tab.set_frame_rate(60)
  wait(300ms)
  page.redraw()
  spotting.expect_pale_roads(page)
  spotting.expect_dark_and_amber_gasters(page)
}

test "the same world is drawn again if the GPU was lost and found while the tab was hidden" {
  set_time_limit(16m)
  page = viewing.open()
  page.tab.hide()
  page.tab.lose_gpu(missing_for: 3s)
  wait(10s)
  page.tab.show()
  wait(300ms)
  page.redraw()
  spotting.expect_pale_roads(page)
}

test "the ants carry on after a lost GPU, however much of that the tab was there to see" {
  set_time_limit(16m)
  page = viewing.open()
  tab = page.tab

  // The loss, the time without a GPU and its return are each either seen or missed.
  for hidden_stages in 0..8 {
    tab.set_frame_rate(4)
    for stage in 0..3 {
      if (hidden_stages >> stage) & 1 == 1 { tab.hide() } else { tab.show() }
      if stage == 0 { tab.lose_gpu(missing_for: 5s) }
      wait(if stage == 2 { 4s } else { 2s })
    }

    tab.show()
    before = tab.bounding_boxes(css(".gauge")).map(gauge => gauge.width)
    page.watch_for(1s, speed: "Fast")
    expect tab.bounding_boxes(css(".gauge")).map(gauge => gauge.width) != before
  }
}

test "a lost GPU loses nothing of the forest, the view, the card or a press" {
  set_time_limit(16m)
  var page = viewing.open(width: 1280, height: 800)
  tab = page.tab
  page.hold_still()
  tab.press("f")
  page.click_at(447, 482)
  page.play_until(259)
  expect page.tally() == ["1,343", "10", "10", "1"]

  tab.press("s")
  tab.press_in("Bilberry End", "enter")
  tab.click("Send for food")
  wait(300ms)
  (signs, figures, arrows) =
    (tab.bounding_boxes(css(".sign")), tab.texts(css(".mound-card dd")), page.arrows())
  if each(true, false) {
    tab.lose_gpu(missing_for: 5s)
    wait(4s)
    expect tab.is_visible("This page needs WebGPU.")
    wait(4s)
  }

  expect page.tally() == ["1,343", "10", "10", "1"] and tab.bounding_boxes(css(".sign")) == signs
  expect page.card() == "Bilberry End" and tab.texts(css(".mound-card dd")) == figures
  expect not arrows.is_empty() and page.arrows() == arrows
  expect tab.texts(css(".send")) == ["Fetching from Moss Heights: 20 to go"]

  tab.focus("Play")
  page.play_until(289)
  expect page.tally() == ["1,450", "11", "11", "1"]
}

// The panels keep the tool off the forest that's behind them.
import test_tabs { BrowserTab, css }
import ./viewing { anywhere }

// viewing.tests says why these tests set a time limit.
with test_tabs

test "a tap on the title panel or the hint uses no tool, but one just beside them does" {
  set_time_limit(16m)
  page = viewing.open(width: each(1280, 390), height: 800)
  title = if page.width == 1280 { (200.0, 110.0) } else { page.middles(".masthead")[0] }
  page.redraw()
  for panel in [".masthead", ".hint"] {
    (x, y) = if panel == ".hint" { page.middles(panel)[0] } else { title }
    before = page.colors_where_rings_go(x, y)
    for tool in ["Clearing", "Fell", "Plant", "Aphids"] {
      page.tab.click(tool)
      page.click_at(x, y)
    }

    page.redraw()
    expect page.colors_where_rings_go(x, y) == before and page.refused_tools().is_empty()
  }

  page.tab.click("Clearing")
  for panel in [".masthead", ".hint"] {
    box = page.tab.bounding_box(css(panel))
    (x, y) = (box.x + 40, box.y - 3)
    before = page.colors_where_rings_go(x, y)
    page.click_at(x, y)
    page.tab.hover("Clearing")
    page.redraw()
    expect page.colors_where_rings_go(x, y) != before
  }
}

// The middle of each side of each panel, just inside it, where there's no button.
fn edges_of(tab: BrowserTab, panels: Str) -> List<(F64, F64)> {
  tab.bounding_boxes(css(panels)).flat_map(box => [
    (box.x + 2, box.y + box.height / 2),
    (box.x + box.width - 2, box.y + box.height / 2),
    (box.x + box.width / 2, box.y + 2),
    (box.x + box.width / 2, box.y + box.height - 2),
  ])
}

test "no panel lets a mouse or a finger through to the forest, or shows the tool's ring" {
  set_time_limit(16m)
  page = viewing.open()
  tab = page.tab
  tab.click("Needle Hill")
  tab.click("Clearing")
  page.redraw()
  edges = edges_of(tab, ".glass")
  before = edges.map(((x, y)) => page.colors_where_rings_go(x, y))
  expect edges.size >= 6 * 4
  for (x, y) in edges { page.click_at(x, y) }

  // The browser would take a finger that's so near to a button to be on it.
  for (x, y) in edges_of(tab, ".glass:not(:has(button))") {
    tab.finger_down(anywhere, x, y)
    tab.finger_up()
  }

  // Nor does a tap reach the sign that's partly behind the hint.
  (sign, hint) = (tab.bounding_box("Fern Rise"), tab.bounding_box(css(".hint")))
  expect sign.overlaps(hint)
  page.click_at(sign.x + sign.width / 2, sign.y + 1)
  expect tab.texts(css(".mound-card h2")) == ["Needle Hill"]

  for k, (x, y) in edges {
    if k % 4 == 0 {
      tab.point_at(anywhere, x, y)
      page.redraw()
    }

    expect page.colors_where_rings_go(x, y) == before[k]
  }
}

test "a press that slips onto a panel, or off one, uses no tool and shows no ring there" {
  set_time_limit(16m)
  page = viewing.open()
  tab = page.tab
  tab.click("Clearing")
  page.redraw()
  top = tab.bounding_box(css(".masthead")).y
  (on, off) = (top + 1, top - 1)
  before = page.colors_where_rings_go(100, on)
  for (from, to) in [(on, off), (off, on)] {
    tab.point_at(anywhere, 100, from)
    tab.pointer_down()
    tab.point_at(anywhere, 100, to)
    if to == on {
      page.redraw()
      expect page.colors_where_rings_go(100, on) == before
    }

    tab.pointer_up()
  }

  page.redraw()
  expect page.colors_where_rings_go(100, on) == before
}

// What the page says about the colony.
import ./hand
import ./session
import ./stage { Surface }
import ./viewpoint

// The stock that fills a sign's gauge.
const full_stock: F32 = 2

pub view Masthead() {
  report = session.report

  <header>
    <Surface class="glass masthead">
      <h1>"The Wood Ants’ Suburbs"</h1>
      <dl class="tally">
        <Figure label="Ants" value={report.ants.with_commas()}/>
        <Figure label="Mounds" value="{report.mounds}"/>
        <Figure label="Founded" value="{report.founded}"/>
        <Figure label="Abandoned" value="{report.abandoned}"/>
      </dl>
      <ol class="news" aria-label="Latest news">
        for index, line in report.news key index { <li>{line}</li> }
      </ol>
    </Surface>
  </header>
}

pub view Figure(label: Str, value: Str) {
  <div><dt>{label}</dt><dd>{value}</dd></div>
}

// A name under each mound, with a gauge of its food for each resident. A ruin has no gauge.
pub view Signs() {
  <Surface class="signs">
    for suburb in session.report.suburbs {
      (x, y) = viewpoint.camera.to_window(suburb.foot())

      // The empty handlers hold on to the mouse, so that its click comes here even after a drag. On
      // a surface, a finger sends no click.
      <button
        class="plain sign"
        class.ruin={suburb.is_ruin()}
        style.translate="{x.round()}px {y.round()}px"
        aria-pressed={hand.chosen == suburb.serial}
        on.pointerdown={}
        on.pointermove={}
        on.touchend={if stage.was_tap { hand.toggle_card(suburb.serial) }}
        on.click={if stage.was_tap or is_by_keys(event) { hand.toggle_card(suburb.serial) }}
      >
        {suburb.sign()}
        if not suburb.is_ruin() {
          <span
            class="gauge"
            style.scale="{(suburb.stock / full_stock * 100).to_int_clamped(0, 100)}% 1"
          ></span>
        }
      </button>
    }
  </Surface>
}

fn is_by_keys(click: PointerEvent) -> Bool { click.click_count == 0 }

// Shows where the keys have aimed the tool.
pub view Sight() {
  if hand.is_aimed_by_keys and hand.pointer is some((x, y)) {
    <div class="sight" style.translate="{x.round()}px {y.round()}px"></div>
  }
}

// What the page says about the colony.
import ./hand
import ./session
import ./stage { Surface, SurfaceButton }
import ./viewpoint

// The stock that fills a sign's gauge.
const full_stock: F32 = 2

pub view Masthead() {
  report = session.report

  <header>
    <Surface class="glass masthead">
      <h1>"The Wood Ants’ Suburbs"</h1>
      <dl class="tally">
        <Figure label="Ants" value={report.ants.with_commas()}/>
        <Figure label="Mounds" value="{report.mounds}"/>
        <Figure label="Founded" value="{report.founded}"/>
        <Figure label="Abandoned" value="{report.abandoned}"/>
      </dl>
      <ol class="news" aria-label="Latest news">
        for index, line in report.news key index { <li>{line}</li> }
      </ol>
    </Surface>
  </header>
}

pub view Figure(label: Str, value: Str) {
  <div><dt>{label}</dt><dd>{value}</dd></div>
}

// A name under each mound, with a gauge of its food for each resident. A ruin has no gauge.
pub view Signs() {
  <Surface class="signs">
    for suburb in session.report.suburbs {
      (x, y) = viewpoint.camera.to_window(suburb.foot())

      <SurfaceButton
        class="plain sign"
        class.ruin={suburb.is_ruin()}
        style.translate="{x.round()}px {y.round()}px"
        aria-pressed={hand.chosen == suburb.serial}
        on.tap={hand.toggle_card(suburb.serial)}
      >
        {suburb.sign()}
        if not suburb.is_ruin() {
          <span
            class="gauge"
            style.scale="{(suburb.stock / full_stock * 100).to_int_clamped(0, 100)}% 1"
          ></span>
        }
      </SurfaceButton>
    }
  </Surface>
}

// The keys have no cursor, so this shows where they have aimed the tool.
pub view Sight() {
  if hand.aim is :keys(x, y) {
    <div class="sight" style.translate="{x.round()}px {y.round()}px"></div>
  }
}

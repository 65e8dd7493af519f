// What the page says about the colony.
import icons { Icon }
import ./hand
import ./report { Suburb }
import ./session
import ./stage { Surface }
import ./viewpoint

// The stock that fills a sign's gauge.
const full_stock: F32 = 2

pub view Masthead() {
  report = session.report

  <header>
    <Surface class="glass masthead">
      <h1>"The Wood Ants’ Suburbs"</h1>
      <dl class="tally">
        <Figure label="Ants" value={report.ants.with_commas()}/>
        <Figure label="Mounds" value="{report.mounds}"/>
        <Figure label="Founded" value="{report.founded}"/>
        <Figure label="Abandoned" value="{report.abandoned}"/>
      </dl>
      <ol class="news" aria-label="Latest news">
        for index, line in report.news key index { <li>{line}</li> }
      </ol>
    </Surface>
  </header>
}

view Figure(label: Str, value: Str) {
  <div><dt>{label}</dt><dd>{value}</dd></div>
}

// A name under each mound, with a gauge of its food for each resident. A ruin has no gauge.
pub view Signs() {
  <div class="signs" on.wheel.prevent={viewpoint.hear_wheel(event)}>
    for suburb in session.report.suburbs {
      (x, y) = viewpoint.camera.to_window(suburb.foot)
      <button
        class="plain sign"
        class.ruin={suburb.is_ruin()}
        style.translate="{x.round()}px {y.round()}px"
        aria-pressed={hand.chosen == suburb.serial}
        on.click={hand.choose(if hand.chosen == suburb.serial { none } else { suburb.serial })}
      >
        {suburb.sign()}
        if not suburb.is_ruin() {
          <span
            class="gauge"
            style.scale="{(suburb.stock / full_stock * 100).to_int_clamped(0, 100)}% 1"
          ></span>
        }
      </button>
    }
  </div>
}

// Shows where the keys have aimed the tool.
pub view Sight() {
  if hand.is_aimed_by_keys and hand.pointer is some((x, y)) {
    <div class="sight" style.translate="{x.round()}px {y.round()}px"></div>
  }
}

pub view MoundCard(suburb: Suburb) {
  <aside class="glass mound-card" aria-label="The chosen mound">
    <header>
      <h2>{suburb.name}</h2>
      <button class="ghost icon small" aria-label="Close" on.click={hand.choose(none)}>
        <Icon name={icons.x}/>
      </button>
    </header>
    <p class="doing">{suburb.doing}</p>
    <dl>
      if suburb.is_ruin() {
        <Figure label="Food left" value={suburb.food.with_commas()}/>
        <Figure label="Needles left" value={suburb.needles.with_commas()}/>
      } else {
        <Figure label="Residents, marked in blue" value={suburb.residents.with_commas()}/>
        <Figure label="Foraging at trees" value="{suburb.at_trees}"/>
        <Figure label="Foraging at neighbors" value="{suburb.at_neighbors}"/>
        <Figure label="Neighbors foraging here" value="{suburb.visitors}"/>
        <Figure label="Food per resident" value={suburb.stock.to_fixed(2)}/>
        <Figure label="Needles" value={suburb.needles.with_commas()}/>
        <Figure label="Sunlight" value="{(suburb.sunlight * 100).to_fixed(0)}%"/>
      }
    </dl>
  </aside>
}

// The card of the mound or ruin that the viewer is looking into.
import icons { Icon }
import ../life/ledger { Serial }
import ./hand
import ./panels { Figure }
import ./report { Readiness, Suburb }
import ./session
import ./supplies { Share }

pub view MoundCard(suburb: Suburb) {
  live figures = supplies.supplies_of(session.report, suburb.serial)

  <aside class="glass mound-card" aria-label="The chosen mound">
    <header>
      <h2>{suburb.name}</h2>
      <button class="ghost icon small" aria-label="Close" on.click={hand.choose(none)}>
        <Icon name={icons.x}/>
      </button>
    </header>
    if session.food_runs.get(suburb.serial) is some(readiness) {
      <SendButton mound={suburb.serial} readiness={readiness}/>
    }
    // It takes the focus, so that the keys can scroll it.
    <div id="figures" key={suburb.serial} role="group" aria-label={suburb.name} tabindex="0">
      <p class="doing">{suburb.doing}</p>
      <dl>
        if suburb.is_ruin() {
          <Figure label="Food left" value={suburb.food.with_commas()}/>
          <Figure label="Needles left" value={suburb.needles.with_commas()}/>
        } else {
          <Figure label="Residents, marked in blue" value={suburb.residents.with_commas()}/>
          <Figure label="Foraging at trees" value="{suburb.at_trees}"/>
          <Figure label="Foraging at neighbors" value="{suburb.at_neighbors}"/>
          <Figure label="Neighbors foraging here" value="{suburb.visitors}"/>
          <Figure label="Food per resident" value={suburb.stock.to_fixed(2)}/>
          <Figure label="Needles" value={suburb.needles.with_commas()}/>
          <Figure label="Sunlight" value="{(suburb.sunlight * 100).to_fixed(0)}%"/>
        }
      </dl>
      <h3>"Drops in the last minute"</h3>
      <dl class="supplies">
        <Figure label="From trees" value={@figures.from_trees.with_commas()}/>
        <Trade label="From neighbors" total={@figures.from_neighbors} shares={@figures.givers}/>
        <Trade label="To neighbors" total={@figures.to_neighbors} shares={@figures.takers}/>
      </dl>
    </div>
  </aside>
}

// A button that was really disabled would lose the keyboard's focus.
view SendButton(mound: Serial, readiness: Readiness) {
  <button
    class="send"
    aria-disabled={readiness != :ready}
    on.click={if readiness == :ready { hand.send_for_food(mound) }}
  >
    match readiness {
      :ready => "Send for food"
      :fetching(from, to_go) => <span>
        "Fetching from {from}: "<span class="to-go">"{to_go} to go"</span>
      </span>
    }
  </button>
}

view Trade(label: Str, total: Size, shares: List<Share>) {
  <div>
    <dt>{label}</dt>
    <dd>{total.with_commas()}</dd>
    <dd class="shares">
      <ul aria-label={label}>
        for share in shares {
          <li>
            if share.is_gone {
              <span class="share gone"><ShareText share={share}/></span>
            } else {
              <button class="plain share" on.click={visit(share)}>
                <ShareText share={share}/>
              </button>
            }
          </li>
        }
      </ul>
    </dd>
  </div>
}

pub view ShareText(share: Share) {
  <span>{share.label()}</span>" "<span>{share.drops.with_commas()}</span>
}

// The button that was pressed goes with the old card, so the new one takes the focus.
fn visit(neighbor: Share) {
  hand.choose(neighbor.serial)
  Window.focus("figures")
}

// The buttons along the bottom of the window.
import icons { Icon }
import ../life/tools { Tool }
import ./commands
import ./hand
import ./manual { manual_for }
import ./pace { Speed }
import ./stage { Surface }
import ./viewpoint

pub view Toolbar() {
  <footer class="toolbar">
    <Surface class="glass hint">{manual_for(hand.tool).hint}</Surface>
    <PaceButtons/>
    <ToolButtons/>
    <ViewButtons/>
    <MapButton/>
  </footer>
}

view ToolButtons() {
  <div class="glass tools" role="group" aria-label="Tools">
    for tool in Tool.all {
      manual = manual_for(tool)
      <button class="ghost" aria-pressed={tool == hand.tool} on.click={hand.pick_up(tool)}>
        <Icon name={manual.icon}/>
        {manual.label}
      </button>
    }
  </div>
}

view PaceButtons() {
  <div class="glass pace" role="group" aria-label="Speed">
    <IconButton
      label={if pace.is_paused { "Play" } else { "Pause" }}
      icon={if pace.is_paused { icons.play } else { icons.pause }}
      on.click={pace.toggle_pause()}
    />
    for speed in Speed.all {
      <button
        class="ghost"
        aria-label={speed.label}
        aria-pressed={speed == pace.speed and not pace.is_paused}
        on.click={pace.set_speed(speed)}
      >
        "{speed.factor}×"
      </button>
    }
  </div>
}

view ViewButtons() {
  <div class="glass views" role="group" aria-label="View">
    <IconButton label="Zoom out" icon={icons.zoom_out} on.click={viewpoint.zoom_by(1 / 1.5)}/>
    <IconButton label="Zoom in" icon={icons.zoom_in} on.click={viewpoint.zoom_by(1.5)}/>
    <IconButton
      label="Follow the colony"
      icon={icons.locate_fixed}
      aria-pressed={viewpoint.is_following}
      on.click={viewpoint.toggle_following()}
    />
    <IconButton label="Field guide" icon={icons.book_open} on.click={commands.show_guide(true)}/>
  </div>
}

view MapButton() {
  <div class="glass maps" role="group" aria-label="Map">
    <button class="ghost" aria-pressed={hand.shows_supplies} on.click={hand.toggle_supplies()}>
      <Icon name={icons.waypoints}/>
      "Supplies"
    </button>
  </div>
}

view IconButton(label: Str, icon: icons.Drawing, ...button) {
  <button class="ghost icon" aria-label={label} data-tip={label} ...><Icon name={icon}/></button>
}

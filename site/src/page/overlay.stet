// The supply map, which lies over the forest and under the signs.
import ./chart { Chart }
import ./hand
import ./session
import ./supplies
import ./viewpoint

pub view SupplyOverlay() {
  live map = supplies.map_of(session.report, hand.chosen)
  live layout = Chart(viewpoint.camera, session.report.suburbs)
  live strokes = @map.arrows.sorted_by(arrow => arrow.drops).map(arrow => @layout.stroke_of(arrow))

  <svg class="supply-map" role="group" aria-label="Supply map">
    <g class="lines" aria-hidden="true">
      for index, line in @map.lines key index {
        path = @layout.line_path(line)
        <g class="line" data-tree="{line.tree}"><path class="casing" d={path}/><path d={path}/></g>
      }
    </g>
    <g class="arrows">
      for index, stroke in @strokes key index {
        arrow = stroke.arrow
        <path
          class="arrow"
          role="img"
          aria-label="{arrow.from.name} to {arrow.to.name}, {arrow.drops}"
          d={stroke.path()}
        />
      }
    </g>
  </svg>
}

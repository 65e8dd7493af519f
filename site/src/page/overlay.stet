// The supply map, which lies over the forest and under the signs.
import page
import shading { vec2 }
import widgets/floating
import ./card { ShareText }
import ./chart { Box, Chart, Label }
import ./commands
import ./hand
import ./report { TreeReport }
import ./session
import ./supplies
import ./viewpoint

pub view SupplyOverlay() {
  live map = supplies.map_of(session.report, hand.chosen)
  live layout = Chart(viewpoint.camera, session.report.suburbs)

  // The widest is drawn first, so that it hides no other's head.
  live strokes = @map.arrows.sorted_by(arrow => -arrow.drops).map(arrow => @layout.stroke_of(arrow))
  var panels = List<Box>()

  task find_panels {
    loop {
      found = [".masthead", ".mound-card", ".toolbar"].filter_map(panel => box_of(panel))
      if found != @panels { @panels = found }
      _ = await Window.next_frame()
    }
  }

  <svg class="supply-map" role="group" aria-label="Supply map">
    <g class="lines" aria-hidden="true">
      for index, line in @map.lines key index {
        path = @layout.line_path(line)
        <g
          class="line"
          class.aimed={session.aimed_tree?.index == line.tree}
          data-tree="{line.tree}"
        >
          <path class="casing" d={path}/>
          <path d={path}/>
        </g>
      }
    </g>
    <g class="arrows">
      for index, stroke in @strokes key index {
        arrow = stroke.arrow
        <path
          class="arrow"
          role="img"
          aria-label="{arrow.from.name} to {arrow.to.name}, {arrow.drops}"
          d={stroke.path()}
        />
      }
    </g>
    <g aria-hidden="true" font-size={@layout.label_scale() * 12}>
      for index, label in @layout.labels_for(@strokes, @panels) key index { <Tag label={label}/> }
    </g>
  </svg>

  // The note floats above everything, so it has to make way for the guide.
  if session.aimed_tree is some(tree)
      and hand.aim.pixel() is some((x, y))
      and not commands.shows_guide {
    <TreeNote tree={tree} x={x} y={y} layout={@layout} panels={@panels}/>
  }
}

view TreeNote(tree: TreeReport, x: F64, y: F64, layout: Chart, panels: List<Box>) {
  live fed = supplies.fed_by(session.report, :tree(tree.index))
  live placement = layout.place_note(vec2(F32(x), F32(y)), @fed.size, panels)

  <floating.Panel id="tree-note" anchor={:point(x, y)} placement={@placement}>
    <header><b>{tree.kind}</b>" "<span>{tree.sap}</span></header>
    <p>
      if @fed.is_empty() { "Fed no mound in the last minute" } else { "Drops in the last minute" }
    </p>
    <ul>
      for share in @fed {
        <li class="share" class.gone={share.is_gone}><ShareText share={share}/></li>
      }
    </ul>
  </floating.Panel>
}

fn box_of(selector: Str) -> Box? {
  rect = try page.rect(selector)
  size = vec2(F32(rect.width), F32(rect.height))
  Box { middle: vec2(F32(rect.x), F32(rect.y)) + size / 2, size }
}

view Tag(label: Label) {
  (middle, size) = (label.box.middle, label.box.size)
  stem = label.anchor - middle

  <g class="label" transform="translate({middle.x.round()} {middle.y.round()})">
    <line x2={stem.x.round()} y2={stem.y.round()}/>
    <rect x={-size.x / 2} y={-size.y / 2} width={size.x} height={size.y} rx={size.y / 2}/>
    <text>"{label.drops}"</text>
  </g>
}

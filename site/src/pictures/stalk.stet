// The beanstalk. Green stems are leafy, and thick ones are bare, with pegs to climb by.
import ../rules/cell { Cell }
import ../rules/plant { Knot, Plant }
import ./geometry { at, wobble }
import ./segments { Segment, joint_of, segments }

const leaf = "M0 0C1-9 11-12 17-7C21-4 24-1 27 0C24 1 21 4 17 7C11 12 1 9 0 0zM0 0h19"

// All that one piece's drawing depends on, so that it's redrawn only when that changes.
data Drawing {
  key cell: Cell,
  segment: Segment,
  is_pale: Bool,
  knot: Knot?,
  is_tip: Bool,
  has_bud: Bool,
}

fn drawings(plant: Plant, standing: Plant) -> List<Drawing> {
  all = segments(plant).map(segment => Drawing {
    cell: segment.cell,
    segment,
    is_pale: not standing.has(segment.cell),
    knot: plant.ties.get(segment.cell),
    is_tip: plant.tips.has(segment.cell),
    has_bud: plant.buds.has(segment.cell),
  })

  all.sorted_by(drawing => not drawing.is_pale)
}

// If `standing` is given, each piece that it lacks is drawn pale, and behind the rest.
pub view Stalk(plant: Plant, standing: Plant? = none) {
  live all = drawings(plant, standing else plant)

  <g class="outlines">
    for drawing in @all { <Stroke drawing={drawing} extra_width={3.5}/> }
  </g>
  <g class="stems">
    for drawing in @all { <Stroke drawing={drawing} extra_width={0.0}/> }
  </g>
  for drawing in @all {
    segment = drawing.segment
    <g
      class="piece"
      class.thick={segment.is_thick}
      class.last={segment.is_last}
      class.pale={drawing.is_pale}
      class.tied={drawing.knot is not none}
      data-cell="{segment.cell.x} {segment.cell.y}"
      transform={segment.placement()}
    >
      if segment.is_thick { <Bark segment={segment}/> } else { <Leaves segment={segment}/> }
      if drawing.knot is some(knot) { <Twine is_frayed={knot.is_last_night()}/> }
      if drawing.is_tip {
        <Tip is_side_shoot={not segment.is_last}/>
      } else if drawing.has_bud {
        <path class="bud" d="M0 3c-8-2-6-10 0-14 6 4 8 12 0 14z"/>
      }
    </g>
    if segment.is_root { <Bean segment={segment}/> }
  }
}

// Flowers on the green stems, and pods hanging from the thick ones.
pub view Blossom(plant: Plant) {
  for cell, piece in plant.pieces key cell {
    if wobble(cell, 6) < 0.35 or piece.parent is none { continue }
    <g transform="{joint_of(cell).translation()} rotate({(wobble(cell, 7) * 18.0).round()})">
      if piece.is_thick() {
        <path class="pod" d="M0 4c7 6 8 22 0 32-1-9-7-22 0-32z"/>
      } else {
        <path
          class="flower"
          d="M-8-8a4 4 0 1 1 7-3 4 4 0 1 1 5 6 4 4 0 1 1-4 7 4 4 0 1 1-8-2 4 4 0 1 1 0-8z"
        />
        <circle class="pollen" cx="-3" cy="-4" r="2.2"/>
      }
    </g>
  }
}

// What has just been cut off, as it falls.
pub view Clippings(fallen: [Segment]) {
  for segment in fallen {
    <g class="clipping">
      <path d={segment.path} stroke-width={segment.width}/>
      <path class="leaf" d={leaf} transform="{segment.placement()} rotate(-65) scale(0.8)"/>
    </g>
  }
}

view Stroke(drawing: Drawing, extra_width: F64) {
  segment = drawing.segment

  <path
    class="stem"
    class.thick={segment.is_thick}
    class.last={segment.is_last}
    class.pale={drawing.is_pale}
    d={segment.path}
    pathLength="1"
    stroke-width={segment.width + extra_width}
  />
}

view Leaves(segment: Segment) {
  live turn = (wobble(segment.cell, 3) * 25.0).round()
  live size = (0.82 + wobble(segment.cell, 4) * 0.14).round_to(2)

  <g class="leaves">
    <path class="leaf" d={leaf} transform="translate(-14 0) rotate({@turn - 65.0}) scale({@size})"/>
    <path
      class="leaf dark"
      d={leaf}
      transform="translate(-4 0) rotate({@turn + 75.0}) scale({@size})"
    />
    if wobble(segment.cell, 5) > 0.3 {
      <path class="tendril" d="M-10 0q-8 6-8 13t6 5q4-3 0-6"/>
    }
  </g>
}

view Bark(segment: Segment) {
  live half = (segment.width / 2.0).round_to(1)

  <path class="grain" d="M-11 {@half - 2.0}q8 0 13 {4.0 - @half * 2.0}"/>
  <path class="pegs" d="M-8 {@half - 1.0}l2 6M2 {1.0 - @half}l2-6"/>
}

// Frayed twine has lost its bow, and its outer strands have snapped.
view Twine(is_frayed: Bool) {
  if is_frayed {
    <path
      class="twine frayed"
      d="M0-12v24M-5-3q0-8-7-11M-5 4q0 7-7 10M5-4q0-7 7-10M5 3q0 8 7 11M0-12l-5-8M0-12l1-10M0-12l6-7M0 12l-4 7M0 12l4 7"
    />
  } else {
    <path class="twine" d="M-6-12l3 24M0-12v24M6-12l-3 24M0-12q-11-11-11-2t11 2q11-11 11-2t-11 2"/>
  }
}

// A bud that has only just woken points out from the side of its stem.
view Tip(is_side_shoot: Bool) {
  <g class="tip" transform={if is_side_shoot { "rotate(-65)" } else { "rotate(0)" }}>
    <circle class="halo" cx="6" r="14"/>
    <path class="shoot" d="M-2 0c3-9 14-8 20 0c-6 8-17 9-20 0z"/>
    <path class="feeler" d="M16 0q8 0 7-6t-6-2"/>
  </g>
}

view Bean(segment: Segment) {
  <g class="bean" transform={at(segment.cell)}>
    <path class="roots" d="M-6 18q-8 12-24 14M0 18q2 10-4 19M6 18q10 6 12 14t14 4"/>
    <path d="M-19 14c-2-12 10-13 15-9q4 3 8 0c5-4 17-3 15 9s-36 12-38 0z"/>
    <path class="shine" d="M-14 12q1-4 5-4"/>
  </g>
}

// The tree, colored by the trait that's traced. Widths are percentages, so that it stretches to
// fit.
import ../layout { Point, row_height }
import ../rules/ancestors { Change }
import ../rules/state_sets { State }
import ../state/editor
import ../state/motion
import ../state/results
import ../wording
import ./node_mark { NodeMark }

const stripe_length = 6

// Room is left for the root's stem at the left, and for the tips' dots at the right.
fn x_of(point: Point) -> F64 { 4.0 + point.across * 93.0 }
fn y_of(point: Point) -> F64 { (point.row + 0.5) * F64(row_height) }

fn states_at(node: Size) -> List<State> { results.on_branches?.states.get(node) else [] }

pub view Drawing() {
  live tree = editor.tree

  <svg class="drawing" height={editor.species.size * row_height} role="group" aria-label="The tree">
    for shaded in results.shaded { <Shade shaded={shaded} at={motion.points[shaded.node]}/> }
    <Stroke
      from={Point { ..motion.points[0], across: -0.04 }}
      to={motion.points[0]}
      states={states_at(0)}
    />
    for node in 1..@tree.size() {
      parent = @tree.parents[node]
      <Branch
        from={motion.points[parent]}
        to={motion.points[node]}
        above={states_at(parent)}
        below={states_at(node)}
        change={results.on_branches?.changes.get(node) else :none_needed}
        name={wording.branch_name(@tree, node)}
      />
    }
    for node in 0..@tree.size() {
      <svg x="{x_of(motion.points[node])}%" y={y_of(motion.points[node])}>
        <NodeMark node={node}/>
      </svg>
    }
  </svg>
}

// A wash of color behind a whole branch.
view Shade(shaded: results.Shaded, at: Point) {
  (first, end) = layout.rows_under(editor.tree, shaded.node)
  left = x_of(at) - 4.0

  <rect
    class="shade"
    data-side={shaded.side}
    x="{left}%"
    y={first * row_height}
    width="{110.0 - left}%"
    height={(end - first) * row_height}
    rx="12"
  />
}

// A branch has its parent's colors as far as its middle, where any change is marked.
view Branch(from: Point, to: Point, above: [State], below: [State], change: Change, name: Str) {
  corner = Point { across: from.across, row: to.row }
  middle = Point { across: (from.across + to.across) / 2.0, row: to.row }

  <g class="branch" data-branch={name} data-change={change.name}>
    <Stroke from={from} to={corner} states={above}/>
    <Stroke from={corner} to={middle} states={above}/>
    <Stroke from={middle} to={to} states={below}/>
    if change != :none_needed {
      <svg x="{x_of(middle)}%" y={y_of(middle)}>
        <path class="change" d="M0 -8 L6 0 L0 8 L-6 0 Z"/>
      </svg>
    }
  </g>
}

// A line in one state's color, or striped with those of several.
view Stroke(from: Point, to: Point, states: [State]) {
  (x1, y1, x2, y2) = (x_of(from), y_of(from), x_of(to), y_of(to))

  <line x1="{x1}%" y1={y1} x2="{x2}%" y2={y2} data-state={states.first()}/>
  for stripe in 1..max(states.size, 1) {
    <line
      class="stripe"
      x1="{x1}%"
      y1={y1}
      x2="{x2}%"
      y2={y2}
      data-state={states[stripe]}
      stroke-dasharray="{stripe_length} {stripe_length * (states.size - 1)}"
      stroke-dashoffset={stripe_length * stripe}
    />
  }
}

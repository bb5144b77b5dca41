// The tree, colored by the trait that's traced. Widths are percentages, so that it stretches to
// fit.
import ../layout { Point, row_height }
import ../rules/ancestors { Change }
import ../rules/traits { State }
import ../state/editor
import ../state/motion
import ../state/results
import ../wording

const stripe_length = 6
const pie_radius = 7.0

// Room is left for the root's stem at the left, and for the tips' dots at the right.
fn x_of(point: Point) -> F64 { 4.0 + point.across * 93.0 }
fn y_of(point: Point) -> F64 { (point.row + 0.5) * F64(row_height) }

fn states_at(node: Size) -> List<State> { results.on_branches?.states.get(node) else [] }

fn possible_at(node: Size) -> List<State> { results.ancestry?.states.get(node) else [] }

pub view Drawing() {
  live tree = editor.study.tree

  <svg class="drawing" height={editor.species.size * row_height} role="group" aria-label="The tree">
    for node in results.shaded { <Shade node={node} at={motion.points[node]}/> }
    <Stroke
      from={Point { ..motion.points[0], across: -0.04 }}
      to={motion.points[0]}
      states={states_at(0)}
    />
    for node in 1..@tree.size() {
      parent = @tree.parents[node]
      <Branch
        from={motion.points[parent]}
        to={motion.points[node]}
        above={states_at(parent)}
        below={states_at(node)}
        change={results.on_branches?.changes.get(node) else :none_needed}
        name={wording.branch_name(@tree, node)}
      />
    }
    for node in 0..@tree.size() {
      <NodeMark node={node} at={motion.points[node]}/>
    }
  </svg>
}

// A wash of color behind a whole branch.
view Shade(node: Size, at: Point) {
  (first, end) = layout.rows_under(editor.study.tree, node)
  left = x_of(at) - 4.0

  <rect
    class="shade"
    x="{left}%"
    y={first * row_height}
    width="{110.0 - left}%"
    height={(end - first) * row_height}
    rx="12"
  />
}

// A branch has its parent's colors as far as its middle, where any change is marked.
view Branch(from: Point, to: Point, above: [State], below: [State], change: Change, name: Str) {
  corner = Point { across: from.across, row: to.row }
  middle = Point { across: (from.across + to.across) / 2.0, row: to.row }

  <g class="branch" data-branch={name} data-change={change.name}>
    <Stroke from={from} to={corner} states={above}/>
    <Stroke from={corner} to={middle} states={above}/>
    <Stroke from={middle} to={to} states={below}/>
    if change != :none_needed {
      <svg x="{x_of(middle)}%" y={y_of(middle)}>
        <path class="change" d="M0 -8 L6 0 L0 8 L-6 0 Z"/>
      </svg>
    }
  </g>
}

// A line in one state's color, or striped with those of several.
view Stroke(from: Point, to: Point, states: [State]) {
  (x1, y1, x2, y2) = (x_of(from), y_of(from), x_of(to), y_of(to))

  <line x1="{x1}%" y1={y1} x2="{x2}%" y2={y2} data-state={states.first()}/>
  for stripe in 1..max(states.size, 1) {
    <line
      class="stripe"
      x1="{x1}%"
      y1={y1}
      x2="{x2}%"
      y2={y2}
      data-state={states[stripe]}
      stroke-dasharray="{stripe_length} {stripe_length * (states.size - 1)}"
      stroke-dashoffset={stripe_length * stripe}
    />
  }
}

// A pie with an equal slice for each possible state. It's hollow for a species whose cell is
// unknown.
view NodeMark(node: Size, at: Point) {
  live states = possible_at(node)
  live species = editor.study.tree.nodes[node].species
  live is_unknown = @species is some(name) and results.traced?.state_of(name) is none

  <svg x="{x_of(at)}%" y={y_of(at)}>
    <g
      class="node"
      class.tip={@species is not none}
      class.ambiguous={@states.size > 1}
      role="img"
      aria-label={describe(node)}
    >
      if @is_unknown {
        <circle class="unknown" r={pie_radius}/>
      } else {
        <circle r={pie_radius} data-state={@states.first()}/>
        for slice in 1..max(@states.size, 1) {
          <path d={slice_path(slice, @states.size)} data-state={@states[slice]}/>
        }
      }
    </g>
  </svg>
}

fn describe(node: Size) -> Text {
  tree = editor.study.tree
  name = wording.node_name(tree, node)
  column = results.traced else return name
  if tree.nodes[node].species is some(species) {
    return "{name}: {wording.state_name(column, column.state_of(species))}"
  }

  "{name}: {wording.either_state(column, possible_at(node))}"
}

fn slice_path(slice: Int, count: Int) -> Text {
  "M0 0 L{on_rim(slice, count)} A{pie_radius} {pie_radius} 0 0 1 {on_rim(slice + 1, count)} Z"
}

fn on_rim(slice: Int, count: Int) -> Text {
  angle = (360.0 * F64(slice) / F64(count)).to_radians()
  "{(pie_radius * angle.sin()).to_fixed(2)} {(-pie_radius * angle.cos()).to_fixed(2)}"
}

// Slides the branches to their new places after a swap, so that the eye can follow them.
import ../layout { Point }
import ../rules/trees { Tree }
import ./editor

const slide_milliseconds = 450.0

// Where each node of the present tree started from. It's empty when nothing is moving.
var starts: List<Point> = []
var progress = 0.0

pub live destinations = layout.place(editor.tree)

pub live points: List<Point> = if @starts.is_empty() {
  @destinations
} else {
  List.filled_by(
    @starts.size,
    node => layout.between(@starts[node], @destinations[node], @progress),
  )
}

// How many rows each species still is from its own.
pub live row_offsets: List<F64> = {
  var offsets = List<F64>()
  for node, point in @points {
    if editor.tree.nodes[node].species is not none {
      offsets.push(point.row - @destinations[node].row)
    }
  }

  offsets
}

pub action slide_from(before: Tree) {
  restart if running

  (@starts, @progress) = ([], 0.0)
  if before == editor.tree or Window.matches_media("(prefers-reduced-motion: reduce)") { return }

  @starts = layout.former_places(before, editor.tree) else return
  began = await Window.next_frame()
  while @progress < 1.0 {
    now = await Window.next_frame()
    @progress = min((now - began) / slide_milliseconds, 1.0)
  }

  @starts = []
}

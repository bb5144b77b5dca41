// Why joining outlines gives an outline.
part of trees

// An outline but for its root, which has only `count` children so far.
spec fn is_half_joined(nodes: [Node], count: Int) -> Bool {
  nodes.size > 0
    and nodes[0].depth == 0
    and nodes[0].species is none
    and (count < 1 or is_parent(nodes, 0, 1))
    and (count < 2 or is_fork(nodes, 0))
    and every node in 1..nodes.size {
      nodes[node].depth > 0
        and has_parent(nodes, node)
        and (nodes[node].species is not none or is_fork(nodes, node))
    }
}

proof fn joining_one_more(
  before: [Node],
  count: Int,
  branch: [Node],
  moved: [Node],
  after: [Node],
) {
  require is_half_joined(before, count) and is_outline(branch) and is_moved(branch, moved, 1)
  require after == before + moved
  claim is_half_joined(after, count + 1)

  spec start = before.size
  prove every node in 1..after.size {
    after[node].depth > 0
      and has_parent(after, node)
      and (after[node].species is not none or is_fork(after, node))
  } by {
    if node >= start { keeps_relatives(branch, after, start, 1, node - start) }
  }
}

// A run of nodes has the same relations wherever it's put in a longer outline.
proof fn keeps_relatives(run: [Node], whole: [Node], start: Int, levels: Int, node: Int) {
  require 0 <= start and start + run.size <= whole.size and 0 <= node < run.size
  require every at in start..start + run.size {
    whole[at].depth == run[at - start].depth + levels
      and whole[at].species == run[at - start].species
  }

  claim if has_parent(run, node) { has_parent(whole, start + node) }
  claim if is_fork(run, node) { is_fork(whole, start + node) }
}

// The outline gives a node only one parent.
pub proof fn parent_is_listed(tree: Tree, parent: Int, node: Int) {
  require is_parent(tree.nodes, parent, node)
  claim tree.parents[node] == parent
}

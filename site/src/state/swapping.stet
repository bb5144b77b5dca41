// Looks for better trees in the background, and makes the swaps.
import ../rules/search { Search, Suggestion }
import ../rules/studies { Study }
import ../rules/swaps { Swap }
import ./editor
import ./spotlight

// How many nodes are counted before the page gets a turn. That takes about a frame.
const nodes_per_turn = 200_000

// Long enough to see which branches are about to move, and then where they went.
const pause = 700ms

// The best comes first. It's none until every swap has been tried on the study as it is now.
pub var suggestions: List<Suggestion>? = none
pub var tried: Size = 0
pub var to_try: Size = 0

task search_at_start { search_again() }

// A small study is done before the page is next drawn.
pub action search_again() {
  restart if running

  var search = Search(editor.tree, editor.columns)
  (@suggestions, @tried, @to_try) = (none, 0, search.candidates.size)
  swaps_per_turn = nodes_per_turn.ceil_div(search.tree.size() * (search.columns.size + 1))
  while not search.is_done() {
    search.try_next()
    if search.tried % swaps_per_turn == 0 {
      @tried = search.tried
      await sleep(1ms)
    }
  }

  @suggestions = search.ranked()
}

pub fn make(swap: Swap) {
  tree = swaps.swapped(editor.tree, swap) else return
  editor.change_to(Study { ..editor.study, tree })
}

// Makes the best swap again and again, until none helps or the person does something else.
pub action climb() {
  skip if running

  loop {
    best = @suggestions?.first()?.swap else return
    spotlight.show(:swap(best))
    await sleep(pause)
    if spotlight.current != :swap(best) { return }
    make(best)

    reached = copy editor.study
    await sleep(pause)
    while @suggestions is none { await sleep(100ms) }
    if editor.study != reached or spotlight.current != :nothing { return }
  }
}

pub fn stop_climbing() {
  climb.stop()
  if spotlight.current is :swap(_) { spotlight.clear() }
}

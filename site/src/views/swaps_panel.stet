// Lists the swaps of neighboring branches that would need fewer changes.
import icons { Icon }
import ../rules/search { Suggestion }
import ../state/editor
import ../state/results
import ../state/spotlight
import ../state/swapping
import ../wording
import ./node_mark { BranchLink }

pub view SwapsPanel() {
  if swapping.climb.running {
    <button on.click={swapping.stop_climbing()}><Icon name={icons.square}/>"Stop swapping"</button>
  } else if swapping.suggestions is some([_, ..]) {
    <button class="primary" on.click={swapping.climb()}>
      <Icon name={icons.play}/>"Keep making the best swap"
    </button>
  }
  match swapping.suggestions {
    none => <label>
      "Trying swaps…" <progress max={swapping.to_try} value={swapping.tried}></progress>
    </label>
    some([]) => <p class="empty">
      "No swap of neighboring branches lowers the total. A tree that's several swaps away still might."
    </p>
    some(found) => <SuggestionList found={found}/>
  }
  <p class="lead">"To try a swap of your own, click a dot on the tree."</p>
}

view SuggestionList(found: [Suggestion]) {
  <p class="lead">
    "{found.size} of the {swapping.to_try} swaps of neighboring branches would lower the total."
  </p>
  <ul class="choices">
    for suggestion in found key (suggestion.swap.upper, suggestion.swap.lower) row_height 96 {
      <SuggestionRow suggestion={suggestion}/>
    }
  </ul>
  <p class="lead">"A shorter tree suits this grid better. That doesn't make it the true one."</p>
}

view SuggestionRow(suggestion: Suggestion) {
  live sides = suggestion.swap.sides(editor.tree)
  live upper = wording.side_name(editor.tree, @sides.0)
  live lower = wording.side_name(editor.tree, @sides.1)
  live is_shown = spotlight.current == :swap(suggestion.swap)

  // Passing over the list mustn't interrupt a swap that's already being shown or chosen.
  fn preview() {
    if not swapping.climb.running and spotlight.current is not :trading(_) {
      spotlight.show(:swap(suggestion.swap))
    }
  }

  fn end_preview() {
    if @is_shown and not swapping.climb.running { spotlight.clear() }
  }

  <li
    class="suggestion"
    class.open={@is_shown}
    on.pointerenter={preview()}
    on.pointerleave={if not event.touch { end_preview() }}
  >
    <div>
      <p class="pair">
        <mark class="upper"><BranchLink node={@sides.0[0]} name={@upper}/></mark>
        " ⇄ "
        <mark class="lower"><BranchLink node={@sides.1[0]} name={@lower}/></mark>
      </p>
      <p class="saving">
        "{results.settled_counts.sum()} → {wording.changes(suggestion.counts.sum())}"
      </p>
      <p class="effects">{effects(suggestion)}</p>
    </div>
    <button
      aria-label="Swap {@upper} with {@lower}"
      on.focus={preview()}
      on.blur={end_preview()}
      on.click={swapping.make(suggestion.swap)}
    >
      "Swap"
    </button>
  </li>
}

// The traits whose counts would change, as in "Hooves (−1), Covering (+1)".
fn effects(suggestion: Suggestion) -> Text {
  var parts = List<Text>()
  for position, count in suggestion.counts {
    rise = count - results.settled_counts[position]
    if rise != 0 {
      parts.push("{editor.columns[position].name} ({if rise < 0 { "−" } else { "+" }}{rise.abs()})")
    }
  }

  parts.join(", ")
}

// Tells the story of the trait that's traced.
import icons { Icon }
import ../rules/ancestors { Ancestry }
import ../rules/histories
import ../rules/origins { Finding }
import ../rules/state_sets { State }
import ../rules/traits { Trait }
import ../state/editor
import ../state/results
import ../state/spotlight
import ../wording
import ./dialogs
import ./node_mark { BranchLink }

pub view TracePanel() {
  column = results.traced else return
  finding = results.findings[editor.selected]
  verdict = origins.verdict_on(editor.tree, column)

  <header class="trait-heading">
    <hgroup>
      <h2>{column.name}</h2>
      <p class="score">{score(finding)}</p>
    </hgroup>
    <button
      class="ghost small"
      aria-label="Edit {column.name}"
      on.click={dialogs.open(:edit_trait(column.name))}
    >
      <Icon name={icons.pencil}/>"Edit"
    </button>
  </header>
  <div class="verdict" class.repeats={finding.extra() > 0} role="status">
    <strong>{wording.headline(column, verdict)}</strong>
    <p>{wording.explanation(column, verdict)}</p>
  </div>
  if finding.changes > 0 and results.on_branches is some(ancestry) {
    if results.history_count > 1 { <HistoryStepper count={results.history_count}/> }
    <ChangeList column={column} ancestry={ancestry}/>
  }
  if results.columns.size > 1 {
    <p class="lead">"To trace another trait, click its name above the grid."</p>
  }
}

fn score(finding: Finding) -> Text {
  needed = wording.changes(finding.changes)
  if finding.extra() == 0 { needed } else { "{needed}; an ideal tree needs {finding.floor}" }
}

view HistoryStepper(count: Int) {
  live shown: Size? = if spotlight.current is :history(number) { number } else { none }
  live in_words = if count == histories.most_counted {
    "{count.with_commas()} or more"
  } else {
    count.with_commas()
  }

  fn step_to(number: Int) { spotlight.show(:history(Size(number.floor_mod(count)))) }

  <section>
    <h3>"{@in_words} equally short histories"</h3>
    <div class="stepper">
      <button class="icon" aria-label="Previous history" on.click={step_to((@shown else 0) - 1)}>
        <Icon name={icons.chevron_left}/>
      </button>
      <button
        class="icon"
        aria-label="Next history"
        on.click={step_to(if @shown is some(number) { number + 1 } else { 0 })}
      >
        <Icon name={icons.chevron_right}/>
      </button>
      <span class="position" role="status">
        if @shown is some(number) {
          "History {(number + 1).with_commas()}"
        } else {
          "All of them at once"
        }
      </span>
      if @shown is not none {
        <button class="link" on.click={spotlight.clear()}>"Show all"</button>
      }
    </div>
  </section>
}

// The certain changes come first.
fn changing_branches(ancestry: Ancestry) -> List<Size> {
  List
    .filled_by(ancestry.changes.size, node => Size(node))
    .filter(node => ancestry.changes[node] != :none_needed)
    .sorted_by(node => ancestry.changes[node] == :possible)
}

view ChangeList(column: Trait, ancestry: Ancestry) {
  tree = editor.tree

  <section>
    <h3>"Where it changed"</h3>
    <ul class="changes">
      for node in changing_branches(ancestry) {
        change = ancestry.changes[node]
        <li>
          <i class="diamond" class.hollow={change == :possible}></i>
          <span class="where"><BranchLink node={node}/></span>
          <span class="what">
            if change == :certain {
              <States column={column} states={ancestry.states[tree.parents[node]]}/>
              " → "
              <States column={column} states={ancestry.states[node]}/>
            } else {
              "in some histories"
            }
          </span>
        </li>
      }
    </ul>
  </section>
}

view States(column: Trait, states: [State]) {
  for position, state in states key position {
    if position > 0 { " or " }
    <span class="state-name" data-state={state}>{column.states[state]}</span>
  }
}

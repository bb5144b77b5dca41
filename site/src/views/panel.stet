// The side panel, with a tab for each kind of result.
import widgets/tabs
import ../state/results
import ../state/spotlight
import ../state/swapping
import ./conflicts_panel { ConflictsPanel }
import ./summary_panel { SummaryPanel }
import ./swaps_panel { SwapsPanel }
import ./trace_panel { TracePanel }

table Section | label: Str {
  tracing     | "Trace"
  summary     | "Summary"
  conflicts   | "Conflicts"
  swaps       | "Swaps"
}

var section = Section.tracing

fn open(next: Section) {
  @section = next
  swapping.stop_climbing()
  spotlight.clear()
}

fn badge(item: Section) -> Size? {
  match item {
    :conflicts => results.disagreements.size
    :swaps => swapping.suggestions?.size
    else => none
  }
}

pub view Panel() {
  <aside class="panel" aria-label="Results">
    <tabs.Tabs
      id="results"
      aria-label="Results"
      items={Section.all}
      selected={@section}
      on.select={open(value)}
    >
      view label(item) {
        {item.label}
        if badge(item) is some(count) { " " <span class="badge">"{count}"</span> }
      }
    </tabs.Tabs>
    <tabs.Panel id="results" class="panel-body">
      match @section {
        _ if results.traced is none => <p class="empty">
          "There are no traits yet. Add one, and then paint its column."
        </p>
        :tracing => <TracePanel/>
        :summary => <SummaryPanel/>
        :conflicts => <ConflictsPanel/>
        :swaps => <SwapsPanel/>
      }
    </tabs.Panel>
  </aside>
}

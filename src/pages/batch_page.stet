// A batch's page. It follows a running batch, and lists a finished one's entries.
import markup
import server/http { Request, Response }
import ../access { Operator }
import ../batches
import ../filters { Filter }
import ../outcomes { Status }
import ../progress
import ./common { entry_cells, entry_table, layout, mode_label, title }

const entries_before_failure = 5

pub fn show(
  caller: Operator,
  request: Request,
  id: Str,
  wanted: progress.EntryRange,
  filter: Filter,
) -> Response {
  batch = batches.show(caller, request, id)
  var links = List<Html>(), entries = entry_table([])  // The script fills a running batch's table.
  links.push("<a href='/batches/{id}/upload'>Batch file</a>")
  if batch.stage is :finished {
    entries = finished_entries(progress.list_entries(caller, request, id, wanted, filter), filter)
    links.push(
      "<a href='/batches/{id}/results'>Results</a><a href='/batches/{id}/state'>Final state</a>"
    )
    if batch.first_failure is some(failure) {
      after = max(failure - 1 - entries_before_failure, 0)
      links.push("<a href='/ui/batches/{id}?after={after}'>First failure</a>")
    }
  } else {
    links.push("<a id='events' href='/batches/{id}/events' hidden></a>")
  }

  layout(200, title(batch), """
    <p><b>{batch.stage.name}</b>, {mode_label(batch.mode)}:
    <span id="ok">{batch.tally.ok.with_commas()}</span> ok,
    <span id="failed">{batch.tally.failed.with_commas()}</span> failed,
    <span id="skipped">{batch.tally.skipped.with_commas()}</span> skipped</p>
    <progress id="bar" value="{batch.done}" max="{batch.entries}"></progress>
    <form id="delete" action="/batches/{id}">{links}<button>Delete</button></form>
    {entries}
    """)
}

fn finished_entries(list: progress.EntryList, filter: Filter) -> Html {
  id = list.batch.id
  var rows = List<Html>()
  for entry in list.entries {
    rows.push("""
      <tr><td>{entry.entry}</td>{entry_cells(entry)}
      <td><a href='/ui/batches/{id}/state?before={entry.entry}'>State before</a></td></tr>
      """)
  }

  (status, about) = (filter.status else "", filter.about else "")
  next: Html = if list.next is some(last) {
    "<a href='/ui/batches/{id}?after={last}&status={status}&about={about}'>Next entries</a>"
  } else {
    ""
  }

  """
    {filter_form(id, filter)}
    <nav><span>{list.matching.with_noun("entry matches", "entries match")}.</span>{next}</nav>
    {entry_table(rows, has_links: true)}
    """
}

fn filter_form(id: Str, filter: Filter) -> Html {
  var options = List<Html>()
  for name in [filters.any_failure].list() + Status.all.map(status => status.name) {
    options.push("<option value='{name}' selected={filter.status == some(name)}>{name}</option>")
  }

  """
    <form id="filter" action="/ui/batches/{id}">
    <label>Status <select name="status"><option value="">any</option>{options}</select></label>
    <label>About <input name="about" value="{filter.about else ""}" placeholder="machine, disk or snapshot"></label>
    <button>Filter</button></form>
    """
}

// The operators' pages, under /ui. They only read. assets/page.js sends their forms to the JSON
// routes, and follows a running batch's events.
import error
import markup
import time
import server/http { Anyone, IfSignedIn, Request, Response }
import server/page
import server/verbs { Verbs }
import ./access { Operator }
import ./batch { EntryCount, Summary, max_entries }
import ./batches
import ./compare
import ./fairness { giving_way }
import ./filters { Filter }
import ./history { History }
import ./hypervisor { host_memory_mib }
import ./inventory { Inventory }
import ./outcomes { Entry, Status }
import ./progress
import ./runner { Mode }
import ./state { database }

const script: Literal = embed "assets/page.js"
const style: Literal = embed "assets/style.css"

pub fn add_routes(edit router: http.Router<Text>) {
  router.read("GET /", front_page)
  router.read("GET /ui", list_page)
  router.with(fairness.entries_route_options, group => {
    group.read("GET /ui/batches/:id", batch_page)
    group.read("GET /ui/compare", compare_page)
  })

  // An earlier state takes as long as its entries did, so like the API's it has no limit on time.
  router.any_cpu(group => group.stream("GET /ui/batches/:id/state", state_page))

  router.read("GET /page.js", (_: Anyone) => http.asset("text/javascript", script))
  router.read("GET /style.css", (_: Anyone) => http.asset("text/css", style))
}

// A page's failure is shown as a page, and any other as JSON.
pub fn errors(request: Request, failure: error.Error) -> Response {
  if not request.path.starts_with("/ui") { return http.coded_errors(request, failure) }
  if failure.status == 401 { return http.redirect("/") }
  layout(failure.status, "That can't be shown", "<p>{failure.public_message()}</p>")
}

fn layout(status: u16, title: Str, body: Html, is_signed_in: Bool = true) -> Response {
  page.html(status, """
    <!doctype html><html lang="en"><meta charset="utf-8"><title>{title}</title>
    <meta name="viewport" content="width=device-width, initial-scale=1">
    <link rel="stylesheet" href="/style.css"><script src="/page.js" defer></script>
    <header><a href="/">Multicall Batch Runner</a>
    <form id="sign-out" hidden={not is_signed_in}><button>Sign out</button></form></header>
    <h1>{title}</h1><p id="problem" role="alert"></p>{body}</html>
    """)
}

fn front_page(visitor: IfSignedIn<Text>) -> Response {
  if visitor.caller is not none { return http.redirect("/ui") }
  layout(
    200,
    "Sign in",
    body: """
      <form id="sign-in" method="post">
      <label>Name <input name="name" autocomplete="username" required></label>
      <label>Password <input name="password" type="password" required></label>
      <button formaction="/login">Sign in</button><button formaction="/join">Sign up</button>
      </form>
      """,
    is_signed_in: false,
  )
}

fn title(batch: Summary) -> Str {
  if batch.name.is_blank() { batch.id } else { batch.name }
}

fn link(batch: Summary) -> Html { "<a href='/ui/batches/{batch.id}'>{title(batch)}</a>" }

table mode_label(mode: Mode) -> Str {
  :stop_on_error     => "stop on error"
  :continue_on_error => "continue"
}

fn batch_table(batches: [Summary]) -> Html {
  var rows = List<Html>()
  for batch in batches {
    rows.push("""
      <tr><td>{link(batch)}</td><td>{time.format(batch.uploaded_at)}</td><td>{mode_label(batch.mode)}</td>
      <td>{batch.stage.name}</td><td>{batch.tally.ok.with_commas()}</td>
      <td>{batch.tally.failed.with_commas()}</td><td>{batch.tally.skipped.with_commas()}</td></tr>
      """)
  }

  """
    <table><tr><th>Batch</th><th>Uploaded</th><th>Mode</th><th>Stage</th>
    <th>OK</th><th>Failed</th><th>Skipped</th></tr>{rows}</table>
    """
}

fn list_page(caller: Operator, request: Request, wanted: batches.BatchRange) -> Response {
  list = batches.list(caller, request, wanted)
  var options = List<Html>()
  for batch in list.batches {
    if batch.stage is not :finished { continue }
    options.push("""
      <option value="{batch.id}">{title(batch)}, {mode_label(batch.mode)}, {time.format(batch.uploaded_at)}</option>
      """)
  }

  older: Html = if list.next is some(next) {
    "<a href='/ui?from={next}'>Older batches</a>"
  } else {
    ""
  }

  layout(
    200,
    "Your team's batches",
    """
      <form id="upload"><label>Batch file <input name="file" type="file" required></label>
      <label>After an error <select name="mode">
      <option value="stop_on_error">stop</option><option value="continue">continue</option>
      </select></label><button>Run</button></form>
      <form action="/ui/compare" hidden={options.size < 2}>
      <label>Compare <select name="left">{options}</select></label>
      <label>with <select name="right">{options}</select></label><button>Compare</button></form>
      {batch_table(list.batches)}<nav>{older}</nav>
      """,
  )
}

fn entry_cells(entry: Entry?) -> Html {
  shown = entry else return "<td colspan='4' class='quiet'>No such entry</td>"
  color = match shown.status {
    :ok => "good"
    :skipped => "quiet"
    else => "bad"
  }

  """
    <td class="{if shown.call_cut { "call cut" } else { "call" }}">{shown.call}</td>
    <td>{shown.code}</td><td class='{color}'>{shown.status.name}</td><td>{shown.message}</td>
    """
}

fn entry_table(rows: [Html], has_links: Bool = false) -> Html {
  links: Html = if has_links { "<th>State</th>" } else { "" }
  """
    <table><thead><tr><th>Entry</th><th>Call</th><th>Code</th><th>Status</th><th>Message</th>{links}</tr></thead>
    <tbody id="entries">{rows}</tbody></table>
    """
}

fn filter_form(id: Str, filter: Filter) -> Html {
  var options = List<Html>()
  for name in [filters.any_failure].list() + Status.all.map(status => status.name) {
    options.push("<option value='{name}' selected={filter.status == some(name)}>{name}</option>")
  }

  """
    <form id="filter" action="/ui/batches/{id}">
    <label>Status <select name="status"><option value="">any</option>{options}</select></label>
    <label>About <input name="about" value="{filter.about else ""}" placeholder="machine, disk or snapshot"></label>
    <button>Filter</button></form>
    """
}

fn finished_entries(list: progress.EntryList, filter: Filter) -> Html {
  id = list.batch.id
  var rows = List<Html>()
  for entry in list.entries {
    rows.push("""
      <tr><td>{entry.entry}</td>{entry_cells(entry)}
      <td><a href='/ui/batches/{id}/state?before={entry.entry}'>State before</a></td></tr>
      """)
  }

  (status, about) = (filter.status else "", filter.about else "")
  next: Html = if list.next is some(last) {
    "<a href='/ui/batches/{id}?after={last}&status={status}&about={about}'>Next entries</a>"
  } else {
    ""
  }

  """
    {filter_form(id, filter)}
    <nav><span>{list.matching.with_noun("entry matches", "entries match")}.</span>{next}</nav>
    {entry_table(rows, has_links: true)}
    """
}

const entries_before_failure = 5

fn batch_page(
  caller: Operator,
  request: Request,
  id: Str,
  wanted: progress.EntryRange,
  filter: Filter,
) -> Response {
  batch = batches.show(caller, request, id)
  var links = List<Html>(), entries = entry_table([])  // The script fills a running batch's table.
  links.push("<a href='/batches/{id}/upload'>Batch file</a>")
  if batch.stage is :finished {
    entries = finished_entries(progress.list_entries(caller, request, id, wanted, filter), filter)
    links.push(
      "<a href='/batches/{id}/results'>Results</a><a href='/batches/{id}/state'>Final state</a>"
    )
    if batch.first_failure is some(failure) {
      after = max(failure - 1 - entries_before_failure, 0)
      links.push("<a href='/ui/batches/{id}?after={after}'>First failure</a>")
    }
  } else {
    links.push("<a id='events' href='/batches/{id}/events' hidden></a>")
  }

  layout(200, title(batch), """
    <p><b>{batch.stage.name}</b>, {mode_label(batch.mode)}:
    <span id="ok">{batch.tally.ok.with_commas()}</span> ok,
    <span id="failed">{batch.tally.failed.with_commas()}</span> failed,
    <span id="skipped">{batch.tally.skipped.with_commas()}</span> skipped</p>
    <progress id="bar" value="{batch.done}" max="{batch.entries}"></progress>
    <form id="delete" action="/batches/{id}">{links}<button>Delete</button></form>
    {entries}
    """)
}

fn power(is_running: Bool) -> Str {
  if is_running { "running" } else { "stopped" }
}

fn inventory_tables(listed: Inventory) -> Html {
  var machines = List<Html>(), disks = List<Html>()
  for machine in listed.machines {
    var snapshots = List<Html>()
    for saved in machine.snapshots {
      snapshots.push(
        "<div>{saved.name}: {saved.memory_mib.with_commas()} MiB, {power(saved.running)}</div>"
      )
    }

    machines.push("""
      <tr><td>{machine.name}</td><td>{machine.memory_mib.with_commas()} MiB</td>
      <td>{power(machine.running)}</td><td>{snapshots}</td></tr>
      """)
  }

  for disk in listed.disks {
    disks.push("""
      <tr><td>{disk.name}</td><td>{disk.size_gib.with_commas()} GiB</td><td>{disk.attached_to else ""}</td></tr>
      """)
  }

  free_mib = host_memory_mib - listed.used_memory_mib
  """
    <p>The host has {listed.used_memory_mib.with_commas()} MiB used and {free_mib.with_commas()} MiB free.</p>
    <h2>Machines</h2>
    <table><tr><th>Machine</th><th>Memory</th><th>Power</th><th>Snapshots</th></tr>{machines}</table>
    <h2>Disks</h2>
    <table><tr><th>Disk</th><th>Size</th><th>Attached to</th></tr>{disks}</table>
    """
}

type EntryNumber = Int where 1 <= it <= max_entries
data BeforeEntry is http.Query { before: EntryNumber }

fn state_page(
  caller: Operator,
  edit out: http.Stream,
  request: Request,
  id: Str,
  point: BeforeEntry,
) {
  out.send(fairness.look_at_earlier_state(caller, () => {
    state_before(database.read(request, state => history.find(state, caller, id)), point.before)
  }))
}

fn state_before(found: History, number: EntryNumber) -> Response {
  history.require_run(found.batch, number)
  [entry] = found.entries([number]) else panic("an entry that has been run can be shown")
  hypervisor = history.hypervisor_after(found.batch, number - 1)
  row: Html = "<tr><td>{entry.entry}</td>{entry_cells(entry)}</tr>"
  layout(
    200,
    "The state before entry {entry.entry}",
    """
      <p>{link(found.summary)}, {mode_label(found.summary.mode)}</p>
      {entry_table([row])}
      {giving_way(() => inventory_tables(Inventory(hypervisor)))}
      """,
  )
}

const differences_per_page = 100

data Pair is http.Query { left: Text, right: Text, after: EntryCount = 0 }

fn compare_page(caller: Operator, request: Request, pair: Pair) -> Response {
  // One more is asked for, to learn whether there's a next page.
  wanted = progress.EntryRange { after: pair.after, limit: differences_per_page + 1 }
  found = compare.compare(caller, request, pair.left, pair.right, wanted)
  shown = found.differences.first_items(differences_per_page)
  var rows = List<Html>()
  for row in shown {
    rows.push("<tr><td>{row.entry}</td>{entry_cells(row.left)}{entry_cells(row.right)}</tr>")
  }

  next: Html = if found.differences.size > shown.size and shown.last() is some(last) {
    "<a href='/ui/compare?left={pair.left}&right={pair.right}&after={last.entry}'>Next differences</a>"
  } else {
    ""
  }

  layout(
    200,
    "Comparison",
    """
      {batch_table([found.left, found.right])}
      <p>The batch files are {if found.same_upload { "the same" } else { "different" }}.
      The final states are {if found.same_state { "the same" } else { "different" }}.
      The results differ at {found.different_entries.with_noun("entry", "entries")}.</p>
      <table hidden={rows.is_empty()}><tr><th>Entry</th>
      <th colspan="4">{link(found.left)}</th><th colspan="4">{link(found.right)}</th></tr>{rows}</table>
      <nav>{next}</nav>
      """,
  )
}

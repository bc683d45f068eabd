// What several pages have: the frame around each, and the tables of batches and of entries.
import markup
import time
import server/http { Response }
import server/page
import ../batch { Summary }
import ../outcomes { Entry }
import ../runner { Mode }

pub fn layout(status: u16, title: Str, body: Html, is_signed_in: Bool = true) -> Response {
  page.html(status, """
    <!doctype html><html lang="en"><meta charset="utf-8"><title>{title}</title>
    <meta name="viewport" content="width=device-width, initial-scale=1">
    <link rel="stylesheet" href="/style.css"><script src="/page.js" defer></script>
    <header><a href="/">Multicall Batch Runner</a>
    <form id="sign-out" hidden={not is_signed_in}><button>Sign out</button></form></header>
    <h1>{title}</h1><p id="problem" role="alert"></p>{body}</html>
    """)
}

pub fn title(batch: Summary) -> Str {
  if batch.name.is_blank() { batch.id } else { batch.name }
}

pub fn link(batch: Summary) -> Html { "<a href='/ui/batches/{batch.id}'>{title(batch)}</a>" }

pub table mode_label(mode: Mode) -> Str {
  :stop_on_error     => "stop on error"
  :continue_on_error => "continue"
}

pub fn batch_table(batches: [Summary]) -> Html {
  var rows = List<Html>()
  for batch in batches {
    rows.push("""
      <tr><td>{link(batch)}</td><td>{time.format(batch.uploaded_at)}</td><td>{mode_label(batch.mode)}</td>
      <td>{batch.stage.name}</td><td>{batch.tally.ok.with_commas()}</td>
      <td>{batch.tally.failed.with_commas()}</td><td>{batch.tally.skipped.with_commas()}</td></tr>
      """)
  }

  """
    <table><tr><th>Batch</th><th>Uploaded</th><th>Mode</th><th>Stage</th>
    <th>OK</th><th>Failed</th><th>Skipped</th></tr>{rows}</table>
    """
}

pub fn entry_cells(entry: Entry?) -> Html {
  shown = entry else return "<td colspan='4' class='quiet'>No such entry</td>"
  color = match shown.status {
    :ok => "good"
    :skipped => "quiet"
    else => "bad"
  }

  """
    <td class="{if shown.call_cut { "call cut" } else { "call" }}">{shown.call}</td>
    <td>{shown.code}</td><td class='{color}'>{shown.status.name}</td><td>{shown.message}</td>
    """
}

pub fn entry_table(rows: [Html], has_links: Bool = false) -> Html {
  links: Html = if has_links { "<th>State</th>" } else { "" }
  """
    <table><thead><tr><th>Entry</th><th>Call</th><th>Code</th><th>Status</th><th>Message</th>{links}</tr></thead>
    <tbody id="entries">{rows}</tbody></table>
    """
}

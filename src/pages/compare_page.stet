// The page that compares two finished batches.
import markup
import server/http { Request, Response }
import ../access { Operator }
import ../batch { EntryCount }
import ../compare
import ../progress
import ./common { batch_table, entry_cells, layout, link }

const differences_per_page = 100

pub data Pair is http.Query { left: Text, right: Text, after: EntryCount = 0 }

pub fn show(caller: Operator, request: Request, pair: Pair) -> Response {
  // One more is asked for, to learn whether there's a next page.
  wanted = progress.EntryRange { after: pair.after, limit: differences_per_page + 1 }
  found = compare.compare(caller, request, pair.left, pair.right, wanted)
  shown = found.differences.first_items(differences_per_page)
  var rows = List<Html>()
  for row in shown {
    rows.push("<tr><td>{row.entry}</td>{entry_cells(row.left)}{entry_cells(row.right)}</tr>")
  }

  next: Html = if found.differences.size > shown.size and shown.last() is some(last) {
    "<a href='/ui/compare?left={pair.left}&right={pair.right}&after={last.entry}'>Next differences</a>"
  } else {
    ""
  }

  layout(
    200,
    "Comparison",
    """
      {batch_table([found.left, found.right])}
      <p>The batch files are {if found.same_upload { "the same" } else { "different" }}.
      The final states are {if found.same_state { "the same" } else { "different" }}.
      The results differ at {found.different_entries.with_noun("entry", "entries")}.</p>
      <table hidden={rows.is_empty()}><tr><th>Entry</th>
      <th colspan="4">{link(found.left)}</th><th colspan="4">{link(found.right)}</th></tr>{rows}</table>
      <nav>{next}</nav>
      """,
  )
}

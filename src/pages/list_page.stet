// The page that lists a team's batches, with the forms to upload one and to compare two.
import markup
import time
import server/http { Request, Response }
import ../access { Operator }
import ../batches
import ./common { batch_table, layout, mode_label, title }

pub fn show(caller: Operator, request: Request, wanted: batches.BatchRange) -> Response {
  list = batches.list(caller, request, wanted)
  var options = List<Html>()
  for batch in list.batches {
    if batch.stage is not :finished { continue }
    options.push("""
      <option value="{batch.id}">{title(batch)}, {mode_label(batch.mode)}, {time.format(batch.uploaded_at)}</option>
      """)
  }

  older: Html = if list.next is some(next) {
    "<a href='/ui?from={next}'>Older batches</a>"
  } else {
    ""
  }

  layout(
    200,
    "Your team's batches",
    """
      <form id="upload"><label>Batch file <input name="file" type="file" required></label>
      <label>After an error <select name="mode">
      <option value="stop_on_error">stop</option><option value="continue">continue</option>
      </select></label><button>Run</button></form>
      <form action="/ui/compare" hidden={options.size < 2}>
      <label>Compare <select name="left">{options}</select></label>
      <label>with <select name="right">{options}</select></label><button>Compare</button></form>
      {batch_table(list.batches)}<nav>{older}</nav>
      """,
  )
}

// Scenes of operators listing and downloading their team's batches.
import server/scenarios
import ./scenes { admin, operator, run_batch, set_team, short_sample, with_server }

with scenarios

test "each of a batch's files is an attachment of its own type, but an earlier state isn't one" {
  with_server(() => {
    ann = operator("ann", "red")
    path = run_batch(ann, short_sample)
    id = path.trim_prefix("/batches/")
    for (part, media_type, name) in [
      ("upload", "text/plain", "{id}.txt"),
      ("results", "text/tab-separated-values", "{id}.results.tsv"),
      ("state", "application/json", "{id}.state.json"),
    ] {
      file = ann.get("{path}/{part}")
      expect file.header("content-type") == media_type
      expect file.header("content-disposition")
        == "attachment; filename=\"{name}\"; filename*=UTF-8''{name}"
    }

    earlier = ann.get("{path}/state?after=1")
    expect earlier.header("content-type") == "application/json"
    expect not earlier.header_text.lower_ascii().contains("content-disposition")
  })
}

test "a page may have 1 to 200 batches, or 1 to 1,000 entries or differences" {
  with_server(() => {
    ann = operator("ann", "red")
    path = run_batch(ann, short_sample)
    comparison = "{path}/compare/{path.trim_prefix("/batches/")}"
    lists: List<(Text, Int)> = [("/batches", 200), ("{path}/entries", 1000), (comparison, 1000)]
    for (list_path, most) in lists {
      expect ann.get("{list_path}?limit={most}").status() == 200
      for limit in [0, most + 1] {
        refusal = ann.get("{list_path}?limit={limit}")
        expect refusal.status() == 400 and refusal.text_at("error") == "bad_request"
        expect refusal.text_at("message") == "limit: it must be 1 to {most}"
      }
    }
  })
}

test "the admin sees no batches until they put themselves in a team" {
  with_server(() => {
    (path, root) = (run_batch(operator("ann", "red"), short_sample), admin())
    for refusal in [root.get("/batches"), root.get(path)] {
      expect refusal.status() == 403 and refusal.text_at("error") == "no_team"
    }

    expect set_team(root, "root", "red").status() == 204
    expect root.get("{path}/results").body.lines().map(line => line.split('\t').list()[2])
      == ["ok", "not_found", "ok"]
  })
}

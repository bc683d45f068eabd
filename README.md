# Multicall Batch Runner

This is an HTTP service for teams who test their orchestration against a simulated hypervisor. You
upload a batch file with one call on each line, such as creating a machine or attaching a disk, and
choose whether the batch stops at its first error or carries on. The service runs it on an empty
hypervisor of its own. It then gives you a result file with a status for each line, and a file with
the hypervisor's final state.

Several teams can share one server. Their batches take short turns, so a huge one doesn't hold up the
rest, and they go on after a restart.

## Run your first batch

Build the server, start it, and wait until it answers. It keeps its data in a new folder, `data`.

    stet build
    ADMIN_NAME=root ADMIN_PASSWORD='the admin password' tmp/main &
    until curl -s 127.0.0.1:8080/healthz; do sleep 1; done

Anyone may sign up, but they can do nothing until the admin puts them in a team. Here Ann signs up,
and the admin puts her in team red. Each one's session is a cookie, which curl keeps in a file.

    curl -c tmp/ann.jar 127.0.0.1:8080/join --json '{"name": "ann", "password": "a long password"}'
    curl -c tmp/root.jar 127.0.0.1:8080/login --json '{"name": "root", "password": "the admin password"}'
    curl -b tmp/root.jar -X PUT 127.0.0.1:8080/operators/ann --json '{"team": "red"}'

Ann uploads a batch of three calls, waits for it to finish, and downloads its result file.

    printf 'create_machine web 512\nattach_disk web root\nstart_machine web\n' > tmp/batch.txt
    id=$(curl -s -b tmp/ann.jar '127.0.0.1:8080/batches?mode=stop_on_error' --data-binary @tmp/batch.txt | cut -d'"' -f4)
    until curl -s -b tmp/ann.jar 127.0.0.1:8080/batches/$id | grep -q '"stage":"finished"'; do sleep 1; done
    curl -s -b tmp/ann.jar 127.0.0.1:8080/batches/$id/results -o tmp/results.tsv
    cat tmp/results.tsv

Her second call names a disk that was never created, so the batch stopped there:

    1	0	ok	Done
    2	3	not_found	There is no such disk
    3	1	skipped	An earlier entry failed

The file has no header. Its columns, with tabs between them, are the entry's number, its code, its
status and a message. The codes are 0 `ok`, 1 `skipped`, 2 `parse_error`, 3 `not_found`,
4 `already_exists`, 5 `wrong_state` and 6 `no_capacity`. With `mode=continue`, the third call would
have been run too.

Ann can also upload, watch and compare batches in a browser, at http://127.0.0.1:8080/. To stop the
server, run `kill %1` in the same shell.

## Writing a batch file

Each line is one entry, with spaces or tabs between its words. A name is 1 to 32 ASCII letters,
digits or `._-`. Memory is 16 to 1048576 MiB, and a disk is 1 to 65536 GiB. The host has 1 TiB of
memory for its running machines, and holds 1,024 machines, 4,096 disks and 16 snapshots of each machine.

| Call | What it does |
|-|-|
| `create_machine MACHINE MIB` | Adds a stopped machine |
| `start_machine MACHINE`, `stop_machine MACHINE` | Starts a stopped machine, or stops a running one |
| `set_memory MACHINE MIB` | Changes its memory, even while it runs |
| `delete_machine MACHINE` | Deletes it and its snapshots, if it's stopped and has no disks |
| `create_disk DISK GIB`, `delete_disk DISK` | Adds a disk, or deletes one that isn't attached |
| `attach_disk MACHINE DISK`, `detach_disk MACHINE DISK` | A disk is attached to one machine at most |
| `take_snapshot MACHINE NAME` | Records the machine's memory, and whether it's running |
| `restore_snapshot MACHINE NAME` | Brings those back, and leaves its disks as they are |
| `delete_snapshot MACHINE NAME` | Deletes the snapshot |

A `#` that's first on its line, or follows a space or a tab, begins a comment, which runs to the end
of the line. Any other `#` is part of its word, so `web#2` is a bad name.

    # Roll-out of web

    create_machine web 512 # small for now
    # create_machine db 512
    start_machine web

A line with nothing but spaces, tabs or a comment is still an entry, so entry numbers match your
editor's. It's `ok`, with the message "Nothing to run". But once a failure has stopped a batch, it's
`skipped` like any other.

Lines end in LF or CRLF. A batch may have 60 MiB and 1,000,000 entries. A larger one gets 413, and
none of it is run.

## Finding a failure

You can list just the entries that failed, and see the hypervisor as it was after any entry.

    curl -b tmp/ann.jar "127.0.0.1:8080/batches/$id/entries?status=failed&about=web"
    curl -b tmp/ann.jar "127.0.0.1:8080/batches/$id/state?after=1"

`status` is one of the seven, or `failed` for codes 2 to 6. `about` keeps the lines that parse and
give that name to a machine, a disk or a snapshot, even if they were refused or skipped. Words in a
comment don't count. An entry has to match both filters, and an empty one counts as none. The reply's
`matching` counts all matches so far. Pass its `next` as `after` for the following page, until it's null.

Each entry, here and in a comparison, has its line as `call`, with any comment. Bytes that aren't
UTF-8 show as U+FFFD, and `call_cut` is true if the line goes on past the 200 characters that are shown.

A finished batch's page has the same filters, a link to its first failure, and a link on each row to
the state just before that entry.

An earlier state is found by running the batch's lines again, so that can take as long as the batch
did. A team's requests for earlier states go one at a time. So do its requests for batch pages, entries
and comparisons, but those never wait for an earlier state. If too many are waiting, some get 429
`try_again`.

## Routes

| Route | What it does |
|-|-|
| `POST /join`, `/login`, `/logout` | Signs up, begins a session in a cookie, or ends that session |
| `PUT /operators/:name` | The admin sets an operator's `team`, or removes it with `null` |
| `POST /batches?mode=&name=` | Uploads the body. The mode is `stop_on_error` or `continue`, and the name may have 255 characters. It's safe to repeat with an `Idempotency-Key` |
| `GET /batches?from=&limit=` | The team's batches, newest first, up to 200 at a time. Pass a reply's `next` as `from` |
| `GET /batches/:id` | Its counts, its `first_failure` or null, and its `stage`: `running` or `finished` |
| `GET /batches/:id/entries?after=&limit=&status=&about=` | The results so far, with their calls, as JSON, up to 1,000 at a time |
| `GET /batches/:id/events` | A server-sent event named `changed` at once, and whenever there are more entries or it finishes |
| `GET /batches/:id/upload`, `/results`, `/state` | The three files. The last two get 409 until it has finished |
| `GET /batches/:id/state?after=N` | The state that entries 1 to N left, in the state file's form. It gets 409 `not_run_yet` until they've been run |
| `GET /batches/:id/compare/:other?after=&limit=` | How two finished batches' results and final states differ, up to 1,000 entries at a time |
| `DELETE /batches/:id` | Stops the batch, and deletes it with its files |
| `GET /healthz` | Answers `ok` to anyone |

A team can't upload while it has 1,000 batches, 1 GiB of files, 100 unfinished batches or 256 MiB of
unfinished ones.

## Running a server

The server listens on `HOST` (127.0.0.1) and `PORT` (8080), and keeps its data in the folder `DATA`
(data). To serve other machines, put it behind an HTTPS proxy, list its names in `HOSTS`, and set
`STET_BEHIND_PROXY=https`. With `HOSTS` alone, it exits.

### Memory

The server's memory limit is `STET_MEMORY`, or else the machine's, and should be at least 128M.

An upload is accepted only if there's room to finish it and keep its outcomes, along with every batch
that has been accepted. Otherwise it gets 507 `server_full`. A batch of B bytes and N entries counts as:

| When | Bytes |
|-|-|
| Until it's deleted | 8 KiB + 4 × N + B / 128 |
| Also, until it has finished | 64 KiB + 2 × B, and 512 × N up to 4 MiB for its hypervisor |
| Also, just as it's uploaded | Twice the most that one of its turns runs, which is 64 KiB and the rest of the line that those end in |

Batches get two fifths of the memory limit, and a team has to leave as much of that free as it then
holds. So one team alone can have a fifth of the limit, the next half of what's left, and so on.
**Set the limit to at least 2.5 × (what all teams hold + what the largest holds),** at their busiest.

For example, 1,000,000 entries in 20 MB count as 46 MiB while they run, which needs a limit of 232M,
and as 4 MiB afterward. Three teams that each keep 50 of those and run two more hold 291 MiB each, and
need about 3G. An upload of 60 MiB needs about 650M, or 1.2G if it's one line. Whatever the room, one
that's over a quarter of the limit gets 413, since the server won't read it.

The rest of the limit is for requests, for the turns' own work and for accounts, which aren't
counted. If that runs out while an upload is being saved, its file can stay until the next start.
Finding an earlier state takes up to about 12 MiB, and listing or comparing entries about half that.
The server does one of each at a time for each 64 MiB of the limit.

Lowering the limit can stop accepted batches until some are deleted. It can also make the server
refuse logins and deletions, or stop it from starting. Raising it again brings everything back.

## Less common cases

**Email addresses.** An operator's name can't be one, since nothing checks whose it is. A sign-up whose
name has an `@` after its first character gets 400 `bad_name`, though `ADMIN_NAME` may have one. If you
already have an account with such a name, it can't be put in a team, so sign up again under another.

**Forms and compressed uploads.** An upload's body has to be the file itself, as
`curl --data-binary @FILE` sends it. It gets 415 `wrapped_upload` if its Content-Type is any
`multipart/` type, or it has any Content-Encoding but `identity`, in any letter case. Only those headers
are looked at, so with any other Content-Type, or none, the bytes are run as they are.

**A CR inside a line.** A CR is ignored if nothing but spaces, tabs or a comment follows it on its line,
so a comment can be added to a Windows line on either side of its CR. Any other CR is an ordinary byte,
and a `#` straight after a CR begins no comment.

**Lines that end in a bare CR.** An upload that has no LF at all, and a CR anywhere before its last
byte, gets 400 `cr_line_ends`. A file with any LF is split only at its LFs. So if it mixes them with bare
CRs, it isn't refused, and a comment in it hides everything up to the next LF, even calls that follow a CR.

**Earlier versions.** A batch that was uploaded before there were comments, or before a comment could
follow a CR, keeps its old rules and its results. A server from before then refuses the data once this
one has saved a batch.

## What's checked

These are the main promises. Each is proved of the code that runs a batch, whatever the file holds:

- **Every line of your file gets exactly one result, in order.**
- **Under stop-on-error, everything after the first failure is skipped,** and the hypervisor is as the
  entries before that failure left it. Under continue, every entry is attempted.
- **A line that doesn't parse changes nothing,** and neither does a call that's refused.
- **A call is `ok` exactly if the table of calls allows it.** It has then made its change, and no other.
- **Nothing in a comment is run,** in any batch uploaded since there have been comments.

The proofs cover each step by itself. The code that carries one step's answer to the next, through the
request, the store and the files, is only tested. So are three other promises: that an accepted batch
finishes even after a crash, that one team doesn't hold up another, and that every route keeps a
team's batches from outsiders.

To run all of the checks, use `stet prove --thorough` and then `stet test --thorough --scripts`.

### Also proved

About results:
- Running a batch in turns saves the same results and state as running the upload's lines all at once
  would. Each entry is attempted on the state that the lines before it left.
- The result file's text has one line of four columns for each entry, with its number and its own
  status. It ends after the last entry, and no sooner.
- An attempted line gets a parse error exactly if the parser refuses it. Which lines it refuses, and
  what call it finds in the others, is only tested.
- A refused call gets a reason that's true of it. Which one it gets when several are true, and each
  reason's code and message, are only tested.
- Running machines never have more memory than the host, and no disk is attached to a missing machine.

About comments and blank lines, in a batch uploaded since there have been comments:
- A batch has the same results and final state as it would if a line ended just before its comment.
- In a new batch, adding spaces or tabs to the end of any line, with or without a comment after them,
  changes no result and not the final state. That holds even if the line ended in a CR.
- A line of just spaces and tabs has nothing to run. With a byte order mark or a final CR, as in a
  Windows file, that's only tested.
- A line with nothing to run leaves the state as it was. Adding one, anywhere and in either mode,
  changes no other entry's result, and not the final state.

About finding a failure:
- Following `next` gives each matching entry once, in order, and `matching` counts them all. There's
  a `next` only if the page is full and another match follows.
- A `status` filter matches just the entries with that status, and `failed` just codes 2 to 6. Which
  entries `about` matches is only tested.
- Running a batch's first N lines again gives the state that it had after them. That's also the final
  state of a batch of just those lines, in the same mode and read by the same rules. Reading those
  lines back from the uploaded file is only tested.

About your stored batches, taking the store's library on trust:
- Looking up a batch by its id finds it exactly if your team has it. Another team's batches make no
  difference to that answer, or to the refusal. That each route uses this lookup, and that a list has
  only your team's batches, is only tested.
- You get the right to open only your own team's stored batches and results. The server's own
  background work, rules and indexes can open any team's.
- Nothing changes a batch's mode, name or upload, or which rules it's read by. Its stages only go
  forward. Once it has finished, its counts and the files that it points to stay the same until it's
  deleted.
- Uploading, running or deleting one batch changes nothing that's stored of another. Deleting a batch
  removes all of its rows from the store.

About sharing the server:
- The check for room passes no upload that would take the batches over two fifths of the memory limit,
  and no batch comes to count for more than its upload did. While only one team has batches, another
  can upload what counts for up to a tenth of the limit. These are about the estimate in
  [Memory](#memory), and not about the memory that's really used.
- Calls are never parsed or run outside the code that lets other work go on meanwhile, and an upload's
  lines are never read back outside the limits on a team's requests. That those two work is only tested.
- The code that takes requests for entries and comparisons one at a time never runs a call, so a batch's
  page isn't kept waiting by that.

### Checked on every save

The store refuses a change that would break one of these rules:
- Results never change, and they agree with their batch's mode and its counts of ok, failed and skipped.
- A batch's lines wait unchanged until each has a result, and its hypervisor changes only then.
- A finished batch has exactly one result for each entry, and a deleted one leaves no rows.
- Only a batch's team adds or deletes it, only the server's background work edits it, and only an admin
  changes teams.

### Only tested

Besides what's named above, these are tested and not proved:
- An accepted batch gets run, even after a crash or a full disk.
- Teams get equal turns, with up to 12 of them busy, and a batch of slow calls doesn't hold another team
  to its pace.
- Teams who look into their batches as hard as they can don't hold up another, with 128M or 256M. A
  batch's page and entries don't wait for earlier states, whether a teammate or another team asked.
- No route gives a sign of another team's batch, beyond that the server is full. Someone in no team is
  refused before their upload is read.
- Each upload is checked against what the teams hold, and a refused one leaves no file. The memory
  estimate is enough with 128M to 2G, under floods of uploads and kills.
- A new upload is read by the newest rules, including which CRs are ignored. An older batch keeps its
  own, finished or not, and you can look into batches that earlier versions stored.
- An entry is shown with its own line, however long that is, and the first failure is the right one.
  Entries, comparisons and earlier states all work on a million of the slowest calls.
- Whoever signs up can be put in a team, and an email address gets no account.
- Wrapped uploads, bare CR line ends and uploads over a quota are refused.
- State files, lists of batches, comparisons, events and the pages' HTML show what they should.

### Not tested

No test runs the pages' script or draws a page. The elements, routes and fields that the script names
are tested against the server, but its own logic isn't. How it clears "Updates have stopped" is only
checked by reading its text.

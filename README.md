# Multicall Batch Runner

An HTTP service that runs uploaded batch files of calls against a simulated hypervisor. Each batch
starts on an empty hypervisor of its own, and either stops at its first error or carries on. It
leaves a result file with a status for each entry, and a file with the hypervisor's final state.
Batches run in short turns that are shared between teams, and go on after a restart.

## Running it

    stet build
    ADMIN_NAME=root ADMIN_PASSWORD='the admin password' tmp/main

It listens on `HOST` (127.0.0.1) and `PORT` (8080), and keeps its data in the folder `DATA` (data).
To serve other machines, put it behind HTTPS and list its names in `HOSTS`. Its memory limit is
`STET_MEMORY`, or else the machine's, and should be at least 128M. See [Memory](#memory).

An operator signs up, and the admin puts them in a team:

    curl -c ann.jar 127.0.0.1:8080/join --json '{"name": "ann", "password": "a long password"}'
    curl -c root.jar 127.0.0.1:8080/login --json '{"name": "root", "password": "the admin password"}'
    curl -b root.jar -X PUT 127.0.0.1:8080/operators/ann --json '{"team": "red"}'

A name can't be an email address, since nothing checks whose it is. A sign-up whose name has an `@`
after its first character gets 400 `bad_name`, though `ADMIN_NAME` may have one. If you already have
an account with such a name, it can't be put in a team, so sign up again under another.

An operator in a team can upload, watch and compare batches at http://127.0.0.1:8080/, or use the
API:

    printf 'create_machine web 512\nattach_disk web root\nstart_machine web\n' > batch.txt
    id=$(curl -b ann.jar '127.0.0.1:8080/batches?mode=stop_on_error' --data-binary @batch.txt | cut -d'"' -f4)
    until curl -s -b ann.jar 127.0.0.1:8080/batches/$id | grep -q '"stage":"finished"'; do sleep 1; done
    curl -b ann.jar 127.0.0.1:8080/batches/$id/results

The result file has no header. Its columns, with tabs between them, are the entry's number, its code,
its status and a message:

    1	0	ok	Done
    2	3	not_found	There is no such disk
    3	1	skipped	An earlier entry failed

The codes are 0 `ok`, 1 `skipped`, 2 `parse_error`, 3 `not_found`, 4 `already_exists`,
5 `wrong_state` and 6 `no_capacity`.

## Calls

Each line is one entry, with spaces or tabs between its words. A name is 1 to 32 ASCII letters,
digits or `._-`. Memory is 16 to 1048576 MiB, and a disk is 1 to 65536 GiB. The host has 1 TiB of
memory for its running machines, and holds 1,024 machines, 4,096 disks and 16 snapshots of each machine.

| Call | What it does |
|-|-|
| `create_machine MACHINE MIB` | Adds a stopped machine |
| `start_machine MACHINE`, `stop_machine MACHINE` | Starts a stopped machine, or stops a running one |
| `set_memory MACHINE MIB` | Changes its memory, even while it runs |
| `delete_machine MACHINE` | Deletes it and its snapshots, if it's stopped and has no disks |
| `create_disk DISK GIB`, `delete_disk DISK` | Adds a disk, or deletes one that isn't attached |
| `attach_disk MACHINE DISK`, `detach_disk MACHINE DISK` | A disk is attached to one machine at most |
| `take_snapshot MACHINE NAME` | Records the machine's memory, and whether it's running |
| `restore_snapshot MACHINE NAME` | Brings those back, and leaves its disks as they are |
| `delete_snapshot MACHINE NAME` | Deletes the snapshot |

A `#` that's first on its line, or follows a space or a tab, begins a comment, which runs to the end
of the line. Any other `#` is part of its word, so `web#2` is a bad name.

    # Roll-out of web

    create_machine web 512 # small for now
    # create_machine db 512
    start_machine web

A line with nothing but spaces, tabs or a comment is still an entry, so entry numbers match your
editor's. It's `ok`, with the message "Nothing to run". But once a failure has stopped a batch, it's
`skipped` like any other.

A CR is ignored if nothing but spaces, tabs or a comment follows it on its line, so a comment can be
added to a Windows line on either side of its CR. Any other CR is an ordinary byte, and a `#` straight
after a CR begins no comment.

A batch that was uploaded before there were comments, or before that rule for CRs, keeps its old rules
and its results. An earlier version of the server refuses the data once this one has saved a batch.

## Routes

| Route | What it does |
|-|-|
| `POST /join`, `/login`, `/logout` | Accounts, with the session in a cookie |
| `PUT /operators/:name` | The admin sets an operator's `team`, or removes it with `null` |
| `POST /batches?mode=&name=` | Uploads the body. The mode is `stop_on_error` or `continue`. It's safe to repeat with an `Idempotency-Key` |
| `GET /batches?from=&limit=` | The team's batches, newest first. Pass a reply's `next` as `from` |
| `GET /batches/:id` | Its counts, its `first_failure` or null, and its `stage`: `running` or `finished` |
| `GET /batches/:id/entries?after=&limit=&status=&about=` | The results so far, with their calls, as JSON |
| `GET /batches/:id/events` | A server-sent event named `changed` at once, and whenever there are more entries or it finishes |
| `GET /batches/:id/upload`, `/results`, `/state` | The three files. The last two get 409 until it has finished |
| `GET /batches/:id/state?after=N` | The state that entries 1 to N left, in the state file's form. It gets 409 `not_run_yet` until they've been run |
| `GET /batches/:id/compare/:other?after=&limit=` | How two finished batches' results and final states differ |
| `DELETE /batches/:id` | Stops the batch, and deletes it with its files |

An upload's body has to be the file itself, as `curl --data-binary @FILE` sends it. It gets 415
`wrapped_upload` if its Content-Type is any `multipart/` type, or it has any Content-Encoding but
`identity`, in any letter case. Only those headers are looked at, so with any other Content-Type, or
none, the bytes are run as they are.

Lines end in LF or CRLF. An upload that has no LF at all, and a CR anywhere before its last byte, gets
400 `cr_line_ends`. A file with any LF is split only at its LFs. So if it mixes them with bare CRs, it
isn't refused, and a comment in it hides everything up to the next LF, even calls that follow a CR.

A batch may have 60 MiB, 1,000,000 entries and a name of 255 characters. A team can't upload while
it has 1,000 batches, 1 GiB of files, 100 unfinished batches or 256 MiB of unfinished ones.

## Finding a failure

    curl -b ann.jar "127.0.0.1:8080/batches/$id/entries?status=failed&about=web"
    curl -b ann.jar "127.0.0.1:8080/batches/$id/state?after=1"

Each entry, here and in a comparison, has its line as `call`, with any comment. Bytes that aren't
UTF-8 show as U+FFFD, and `call_cut` is true if the line goes on past the 200 characters that are shown.

`status` is one of the seven, or `failed` for codes 2 to 6. `about` keeps the lines that parse and
give that name to a machine, a disk or a snapshot, even if they were refused or skipped. Words in a
comment don't count. An entry has to match both, and an empty one counts as none. The reply's
`matching` counts all matches so far. Pass its `next` as `after` for the following page, until it's null.

A finished batch's page has the same filters, a link to its first failure, and a link on each row to
the state just before that entry.

Calls are read back from the uploaded file, and an earlier state is found by running its lines again,
so that can take as long as the batch did. A team's requests for earlier states go one at a time. So
do its requests for batch pages, entries and comparisons, but those never wait for an earlier state.
If too many are waiting, some get 429 `try_again`.

## Memory

An upload is accepted only if there's room to finish it and keep its outcomes, along with every batch
that has been accepted. Otherwise it gets 507 `server_full`. A batch of B bytes and N entries counts as:

| When | Bytes |
|-|-|
| Until it's deleted | 8 KiB + 4 × N + B / 128 |
| Also, until it has finished | 64 KiB + 2 × B, and 512 × N up to 4 MiB for its hypervisor |
| Also, just as it's uploaded | Twice the most that one of its turns runs, which is 64 KiB and the rest of the line that those end in |

Batches get two fifths of the memory limit, and a team has to leave as much of that free as it then
holds. So one team alone can have a fifth of the limit, the next half of what's left, and so on.
**Set the limit to at least 2.5 × (what all teams hold + what the largest holds),** at their busiest.

For example, 1,000,000 entries in 20 MB count as 46 MiB while they run, which needs a limit of 232M,
and as 4 MiB afterward. Three teams that each keep 50 of those and run two more hold 291 MiB each, and
need about 3G. An upload of 60 MiB needs about 650M, or 1.2G if it's one line. Whatever the room, one
that's over a quarter of the limit gets 413, since the server won't read it.

The rest of the limit is for requests, for the turns' own work and for accounts, which aren't
counted. If that runs out while an upload is being saved, its file can stay until the next start.
Finding an earlier state takes up to about 12 MiB, and any other look into a batch about half that.
The server does one of each at a time for each 64 MiB of the limit.
Lowering the limit can stop accepted batches until some are deleted.

## What's checked

The proofs cover each step by itself. The code that passes one step's answer to the next, through the
request, the store and the files, is only tested. So is writing a state out as JSON or as a page.

**Proved** of running a batch, for any upload:
- Cutting it into parts for its turns keeps each line once, in order, under its own number.
- Each line gets one outcome, in order. It's skipped exactly if the mode is stop-on-error and an
  earlier entry failed. Otherwise it's attempted, on the state that the lines before it left.
- A batch that stops leaves the state that the entries before its failure made.
- An attempted line gets a parse error exactly if the parser refuses it. Which lines it refuses, and
  what call it finds in the others, is only tested.
- A parse error, a refused call and a line with nothing to run all leave the state as it was.
- A call is `ok` exactly if the table of calls allows it in that state. It has then made its change,
  and no other. A refused call gets a reason that's true of it, but each reason's code and message are
  only tested.
- Running machines never have more memory than the host, and no disk is attached to a missing machine.
- A new batch is saved with the upload's own lines. Running it in turns saves the same outcomes and
  state as running it all at once would.
- No upload, turn or deletion changes what's stored of another batch. A deletion removes all of its
  own batch's rows from the store.
- The result file's text has one line of four columns for each entry, in order, with its number and
  its own status. It ends after the last entry, and no sooner.

**Proved** of a batch that's read with comments:
- Nothing in a comment is run. The batch has the same outcomes and final state as it would if that
  line ended just before the `#`.
- In a new batch, adding spaces or tabs to the end of any line, with or without a comment after them,
  changes no outcome and not the final state. That holds even if the line ended in a CR.
- A line of just spaces and tabs has nothing to run. With a byte order mark or a final CR, as in a
  Windows file, that's only tested.
- Adding a line with nothing to run, anywhere and in either mode, changes no other entry's outcome,
  and not the final state.

**Proved** of looking into a batch:
- Following `next` gives each matching entry once, in order, and `matching` counts them all. There's
  a `next` only if the page is full and another match follows.
- A `status` filter matches just the entries with that status, and `failed` just codes 2 to 6. Which
  entries `about` matches is only tested.
- Running a batch's first N lines again gives the state that it had after them. That's also the final
  state of a batch of just those lines, in the same mode and read by the same rules. Reading those
  lines back from the uploaded file is only tested.

**Proved** of the stored data, taking the store's library on trust:
- No route or worker changes a batch's mode, name or upload, or which rules it's read by. Its stages
  only go forward. Once it has finished, its counts and the files that it points to stay the same
  until it's deleted.
- The lookup behind a batch's summary, files and events finds it exactly if the caller's team has it.
  Another team's batches make no difference to that answer, or to the refusal. For lists, entries,
  comparisons and deleting, that's only tested.
- An operator gets the right to open only their own team's stored batches and outcomes. The workers,
  and the store's rules and indexes, can open any team's.

**Proved** of the memory estimate, but not of the memory that's really used:
- The check for room passes no upload that would take the total over two fifths of the limit, and no
  batch comes to count for more than its upload did.
- While only one team has batches, there's room for another team's upload that counts for up to a
  tenth of the limit.

**Checked on every save,** which is refused if it breaks one of these:
- Outcomes never change, and agree with their batch's mode and its counts of ok, failed and skipped.
- A batch's lines wait unchanged until each has an outcome, and its hypervisor changes only then.
- A finished batch has exactly one outcome for each entry, and a deleted one leaves no rows.
- Only a batch's team adds or deletes it, only a worker edits it, and only an admin changes teams.

**Only tested,** besides what's named above:
- Which reason a refused call gets when several are true.
- That a new upload is read by the newest rules, and that an older batch keeps its own, finished or
  not.
- Which CRs are ignored.
- That an accepted batch gets run, even after a crash or a full disk, and that turns are fair, with
  up to 12 busy teams on the four workers.
- That the estimate is enough, on the built server with 128M to 2G, under floods of uploads and kills.
  So are adding up what teams hold, checking each upload against that, and that a refused one leaves
  no file.
- That a batch of slow calls doesn't hold another team to its pace. It's proved that lines are parsed
  and calls are applied only inside the helper that lets other work run meanwhile.
- That each way of looking into a batch works on a million of the slowest calls, on the built server.
- That an entry is shown with its own line, however long that is, and that the first failure is the
  right one. Also that looking into a batch works on data that the earlier program stored.
- That teams who look into their batches don't hold up another, on the built server with 128M and
  256M. It's proved that an upload's lines are only read back inside the helper that gives a team one
  look of each kind at a time.
- That a batch's page and entries don't wait for earlier states, a teammate's or other teams'. It's
  proved that no call is run inside the helper that gives those requests their places.
- That whoever signs up can be put in a team, and that an email address gets no account.
- That someone in no team is refused before their upload is read.
- That each route keeps teams apart, and gives no sign of another team's batch, beyond that the server
  is full. The access test reports that it can't judge `/results` and `/events`. The test after it,
  in src/main.tests, does.
- Wrapped uploads, CR line ends, quotas, paging, events, comparisons and the pages' HTML.

**Not tested:** no test runs the pages' script or draws a page. The elements, routes and fields that
the script names are tested against the server, but its own logic isn't. How it clears "Updates have
stopped" is only checked by reading its text.

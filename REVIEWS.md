# Reviews

## 2027-01-07, at b458265

### Bug: the "State before" page gets 500 if the earlier state takes over 10 s to find

**Input.** Start the server with `STET_MEMORY=4G`, and upload this file in continue mode. It has
1,000,000 entries in 48 MB, and finishes in about 15 s.

    python3 - > slow.txt <<'END'
    a, b = "build-agent-00000000000000000001", "build-agent-00000000000000000002"
    print(f"create_machine {a} 16\ncreate_machine {b} 16")
    for n in range(4096): print(f"create_disk d{n} 1\nattach_disk {a if n < 4095 else b} d{n}")
    for _ in range(991806): print(f"delete_machine {b}")
    END

Then open `/ui/batches/ID/state?before=1000000`, which is the "State before" link on its last row.

**Right answer.** The page, with two machines and 4,096 disks. README.md gives each row that link, and
says that an answer "can take as long as the batch did". NOTES.md says that the page "works once that
entry has been run". The file is within every limit.

**What it did.** After 10.1 s on an idle server, it gave 500 and "this needs more CPU time than a
request's limit of 250 ms: ask for less at a time". It did so on each of three tries, and at
`before=900000` too. `before=700000` worked, in 7.8 s. So did the API, where
`/batches/ID/state?after=999999` gave the state in 11 s. Only a batch of slow calls gets this far, and
a slower machine would need a smaller one. No data is lost.

### For the owner to decide

README.md or NOTES.md names each of these. I tried them, and they could hurt a user.

1. **A file whose lines end in a bare CR can pass with nothing run.** Under stop-on-error,
   `# Setup<CR>create_machine web 512<CR>start_machine nope<CR>` gives one entry, `ok`, "Nothing to
   run". The first comment swallows the rest of the file, and no failure warns of it.
2. **Appending a comment to a CRLF line, as `sed` does, breaks its call.** `create_machine web 512<CR>`
   is `ok`, but `create_machine web 512<CR> # c` is a `parse_error`, "Memory is 16 to 1048576 MiB".
   Rule 13 says that adding a comment changes no status.
3. **A comment or a blank line after a stop-on-error failure is `skipped`,** and counted as that. The
   ticket says `ok` in either mode, and SPEC.md says skipped. It's the open question in NOTES.md.
4. **One operator's long look holds up their team's pages.** While one asked for the last state of the
   batch above, a teammate's page of a one-line batch took 11 s.
5. **A team can go well over its 1 GiB of files.** With a 4G limit, 69 uploads of 1,000,000 lines of `x`,
   sent 20 at a time, left 2.9 GiB. Its next upload was refused.
6. **Another team's full hypervisor slows a large batch.** A million entries took 3.7 s beside one, and
   0.8 s alone. A one-line batch took 0.04 s.

### What else was tried, on the built server, with no bug found

- About 1,800 random files against a separate model, with comments, marks, CRs, bad bytes, odd numbers
  and padding of up to 600 KB. Codes, final and earlier states, calls, filters, paging and comparisons
  all agreed.
- The largest uploads: 1,000,000 entries in 59 MiB, one line of 60 MiB, and 1,000,000 LFs and one more.
  README.md's memory limits of 232M, 650M and 1.2G were enough for its examples.
- Another team, no team, the admin and a stranger on each route of a batch. Also writes from another
  site, HTML in a batch's name, and leaving a team with an event stream open.
- Twenty uploads at once under one idempotency key, and an upload that's cut off.
- 31 stops and kills during three batches, whose files came out the same as an unbroken run's. Ten
  teams uploading, looking and deleting at 128M, with kills. 150 clients that don't read their replies.
- A stored upload that's changed or cut short, which gets 503 and not a wrong answer. Also a data folder
  behind a link, and the store from before comments.

There was no browser, so the pages' script was only read. A full disk wasn't tried.

## 2027-01-07, at 0616ef4

This review looked where the one above didn't. The code is the same, so its bug and its list still stand.

### Bug: an operator who signs up with an email address can never be put in a team

**Input.** README.md's first three commands, with an address as the name:

    curl -c ann.jar 127.0.0.1:8080/join --json '{"name": "ann@example.com", "password": "a long password"}'
    curl -c root.jar 127.0.0.1:8080/login --json '{"name": "root", "password": "the admin password"}'
    curl -b root.jar -X PUT 127.0.0.1:8080/operators/ann@example.com --json '{"team": "red"}'

**Right answer.** 204, and Ann can then upload. NOTES.md says that anyone may sign up and that an admin
puts them in a team, and nothing limits their name. If addresses aren't wanted, the sign-up should
refuse them, as it does `a/b`.

**What it did.** The sign-up got 200, and Ann could log in. But the admin got 404, "it wasn't found",
and Ann kept getting 403, "an admin has to put you in a team first". It was the same with `%40`, with
her id in place of her name, and after a restart. `a@b` and `cy@` fail too, while `ann.lee`, `@cy` and
an `ADMIN_NAME` that's an address all work. Her only way out is a new account, and nothing says so. No
data is lost.

### For the owner to decide

1. **Lowering the memory limit can do more than "stop accepted batches until some are deleted".** Three
   teams kept 86 finished batches of 1,000,000 LFs under 1G. At 220M, logging in got 503, though someone
   who was still signed in could delete. At 200M, one start refused a deletion with 507, and others
   exited. At 128M it exited, naming the limit that it needs. All 86 were there again at 1G.
2. **Two teams' long looks hold up every other team's batch pages on a small server.** At 128M, while
   two teams each asked for a late state of 400,000 slow calls, a third's page of a one-line batch took
   4.9 s. NOTES.md gives the number of looks at a time, and rule 12 covers only one team.
3. **README.md's step for serving other machines isn't enough.** With `HOSTS=batch.example` alone, the
   server exits, and asks for `STET_BEHIND_PROXY=https`. With that too, logging in and uploading work.

### What else was tried, on the built server, with no bug found

- Files that can't grow, by a limit on file size, during a turn and during the result file. Uploads got
  507, and once the limit was lifted the batches finished with the right files. While the store
  couldn't write at all, deleting and logging in got 507 too. A disk that's really full wasn't tried.
- Each kind of look into 60 MiB of zeros, blanks, `x#`, bad bytes or control bytes, and into a full
  hypervisor with 1,000,000 entries. Also each of the host's limits, at it and one over.
- One team with up to ten slow uploads, or 900 event streams, beside another team that wasn't held up.
  Twelve teams' long looks at 2G, and looks whose client leaves.
- Ten teams filling a 128M server, then a kill, looks and deleting it all. 240 deletions at random
  moments of a batch, with readers under way. No file was left.
- Names such as `null`, `007` and `..` in `about`, odd and repeated query values, and paging through
  1,000 batches while deleting each page's last one.
- Chunked and cut-off bodies, bodies that look like forms, one idempotency key for an upload and a
  deletion, stale cookies, 700 sign-ups, and a second server on the same data.

There was no browser, so the pages' script was again only read. Its requests to log in and out were
sent by hand.

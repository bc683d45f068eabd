# Reviews

## 2027-01-07, at b458265

### Bug: the "State before" page gets 500 if the earlier state takes over 10 s to find

**Input.** Start the server with `STET_MEMORY=4G`, and upload this file in continue mode. It has
1,000,000 entries in 48 MB, and finishes in about 15 s.

    python3 - > slow.txt <<'END'
    a, b = "build-agent-00000000000000000001", "build-agent-00000000000000000002"
    print(f"create_machine {a} 16\ncreate_machine {b} 16")
    for n in range(4096): print(f"create_disk d{n} 1\nattach_disk {a if n < 4095 else b} d{n}")
    for _ in range(991806): print(f"delete_machine {b}")
    END

Then open `/ui/batches/ID/state?before=1000000`, which is the "State before" link on its last row.

**Right answer.** The page, with two machines and 4,096 disks. README.md gives each row that link, and
says that an answer "can take as long as the batch did". NOTES.md says that the page "works once that
entry has been run". The file is within every limit.

**What it did.** After 10.1 s on an idle server, it gave 500 and "this needs more CPU time than a
request's limit of 250 ms: ask for less at a time". It did so on each of three tries, and at
`before=900000` too. `before=700000` worked, in 7.8 s. So did the API, where
`/batches/ID/state?after=999999` gave the state in 11 s. Only a batch of slow calls gets this far, and
a slower machine would need a smaller one. No data is lost.

### For the owner to decide

README.md or NOTES.md names each of these. I tried them, and they could hurt a user.

1. **A file whose lines end in a bare CR can pass with nothing run.** Under stop-on-error,
   `# Setup<CR>create_machine web 512<CR>start_machine nope<CR>` gives one entry, `ok`, "Nothing to
   run". The first comment swallows the rest of the file, and no failure warns of it.
2. **Appending a comment to a CRLF line, as `sed` does, breaks its call.** `create_machine web 512<CR>`
   is `ok`, but `create_machine web 512<CR> # c` is a `parse_error`, "Memory is 16 to 1048576 MiB".
   Rule 13 says that adding a comment changes no status.
3. **A comment or a blank line after a stop-on-error failure is `skipped`,** and counted as that. The
   ticket says `ok` in either mode, and SPEC.md says skipped. It's the open question in NOTES.md.
4. **One operator's long look holds up their team's pages.** While one asked for the last state of the
   batch above, a teammate's page of a one-line batch took 11 s.
5. **A team can go well over its 1 GiB of files.** With a 4G limit, 69 uploads of 1,000,000 lines of `x`,
   sent 20 at a time, left 2.9 GiB. Its next upload was refused.
6. **Another team's full hypervisor slows a large batch.** A million entries took 3.7 s beside one, and
   0.8 s alone. A one-line batch took 0.04 s.

### What else was tried, on the built server, with no bug found

- About 1,800 random files against a separate model, with comments, marks, CRs, bad bytes, odd numbers
  and padding of up to 600 KB. Codes, final and earlier states, calls, filters, paging and comparisons
  all agreed.
- The largest uploads: 1,000,000 entries in 59 MiB, one line of 60 MiB, and 1,000,000 LFs and one more.
  README.md's memory limits of 232M, 650M and 1.2G were enough for its examples.
- Another team, no team, the admin and a stranger on each route of a batch. Also writes from another
  site, HTML in a batch's name, and leaving a team with an event stream open.
- Twenty uploads at once under one idempotency key, and an upload that's cut off.
- 31 stops and kills during three batches, whose files came out the same as an unbroken run's. Ten
  teams uploading, looking and deleting at 128M, with kills. 150 clients that don't read their replies.
- A stored upload that's changed or cut short, which gets 503 and not a wrong answer. Also a data folder
  behind a link, and the store from before comments.

There was no browser, so the pages' script was only read. A full disk wasn't tried.

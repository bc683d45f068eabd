# Notes

## What must always hold
1. My result file has exactly one line for each entry that I uploaded, in my order, even if the
   server crashed along the way.
2. Under stop-on-error, every entry after the first failure is skipped, and the hypervisor is as the
   entries before that failure left it. Under continue, every entry is attempted.
3. A line that doesn't parse gets a parse error, unless it's skipped. Neither it nor a refused call
   changes anything.
4. Nothing in a comment is ever run. Adding comments or blank lines to a file that I upload changes
   no call's status or message, and doesn't change the final state. That includes a comment just
   before a line's LF, even after a CR.
5. A batch that was accepted finishes without anyone deleting anything, so long as the disk has room
   and the memory limit isn't lowered. That holds whatever any team uploads within its quotas, and
   however hard it looks into its batches.
6. A result that I've been shown never changes. A stored batch keeps its results, its matches and its
   earlier states, even under a later version of the program.
7. Another team doesn't hold mine up with a huge batch, with many batches, or by looking into them.
   A batch's page and its entries don't wait for earlier states to be found, whoever asked for those.
8. One team alone can't use up all of the server's room.
9. A refused upload leaves no batch and no file behind.
10. Nobody outside my team can see, change or delete our batches.
11. Anyone whose sign-up is accepted can be put in a team.
12. The state after N entries is exactly the final state of a batch of just those N lines, in the
    same mode and read by the same rules.
13. An entry is shown with its own line, and following `next` gives every match once, in order.

## Other rules

### Teams
- An operator is in one team at most. Someone in no team gets 403 from a team's routes, whatever else
  is wrong with their request. So an admin sees no batches unless they put themselves in a team.
- Batches stay with the team when an operator leaves it, and are kept until someone deletes them.

### Reading a file
- An empty file has no entries, and finishes with an empty result file. A final LF doesn't add an entry.
- A byte order mark at the start of a line is ignored. Calls and names are case-sensitive.
- Only one CR after a call is ignored, so the first of two is part of a word.
- A number out of its range is a parse error, and a parse error stops a stop-on-error batch like any
  other failure.
- A call with several faults reports the first, and a missing machine comes before a missing disk or
  snapshot.
- An older batch is read by the rules that it was accepted under, even if it hadn't finished, and so
  are its `about` filter and its earlier states. In it, a CR is ignored only if it's last on its line.
  If it's from before there were comments, a blank line is also a parse error, and `#` is part of a
  word. Upload its file again to get the new rules.

### Uploading
- An upload from someone in a team gets the first of these answers that applies:
  1. 400 for a bad query, or 413 for too many bytes.
  2. 415 `wrapped_upload`. An empty Content-Encoding counts as none.
  3. 400 `cr_line_ends`. That includes a lone line with a CR, a comment after that and no LF.
  4. 413 for too many entries.
  5. The answer to its idempotency key, if that's empty or has been used. So the refusals above apply
     even to a repeat, and even if its batch was accepted before there was that rule.
  6. A refusal for a quota.
  7. 507 `server_full`. But if large bodies that arrive together leave no memory to look at an upload,
     it gets this straight away.
- An idempotency key belongs to its operator in their present team, and lasts as long as its batch. A
  repeat shows the batch as it is now, and a different upload under the same key gets 409. An empty
  key gets 400, and a refused upload leaves a new key unused.
- Quotas are checked at an upload, without counting that upload. So a team can go over by one
  upload, and by the results of its unfinished batches, which are always saved. Those can be
  several GiB.
- `server_full` always has the same message, which tells nothing of other teams' batches. It's also
  the answer to an upload that wouldn't fit an empty server.
- While uploads are refused for room, signing in, reading, looking into batches and deleting still
  work. Deleting a batch gives its room back at once.

### Running
- A team's own batches run side by side, and may finish in any order.
- Turns are equal in size, not in time. Beside a batch that keeps its hypervisor full, another team's
  can run about ten times slower.
- A batch that can't save, as on a full disk, stays unfinished and is tried again until it's deleted.

### Looking into a batch
A look is a request for an earlier state, or else for entries, a comparison or a page of either. It
changes nothing, and counts against no quota.

- Those two kinds of look don't wait for each other. Of each kind, a team has one under way at a time,
  and the server has one for each 64 MiB of its memory limit, and at least two. A look gets 429
  `try_again` after 30 s of waiting for either, or at once if its team has 32 of its kind open.
- Besides one for each team, open requests for earlier states may hold only half of the server's
  places for long requests, which is 192 at 128M. Any more get 429 `try_again` at once.
- A look whose batch is deleted under it may get 503, and then gets 404 when it's tried again.
- The 200 characters of an entry's `call` are Unicode code points, counted after bad bytes have become
  U+FFFD. It leaves out a CR only if that's last on its line.
- An empty `after` on `/state` gets 400, since it isn't a filter or a whole number. An N that's too
  large gets 400 even while the batch runs, but another team's batch gets 404 first.
- Comparing matches entries by their numbers. Two differ if their statuses or messages do, or if
  only one batch has that entry.

### Pages
- The page of the state before an entry works once that entry has been run, and gets 409 until then.
- The form for comparing offers only the 50 batches that are listed with it.
- A page shows one message at a time, the latest. "Updates have stopped" goes at the next update that
  works, unless no more can come. An update that works leaves any other message there.

# Notes

## Open questions
None.

## What must always hold
1. My result file has exactly one line for each entry that I uploaded, in my order, even if the
   server crashed along the way.
2. Under stop-on-error, every entry after the first failure is skipped, and the hypervisor is as the
   entries before that failure left it.
3. Under continue, every entry is attempted.
4. A line that doesn't parse gets a parse error, unless it's skipped. Neither it nor a refused call
   changes anything.
5. A batch that was accepted finishes without anyone deleting anything, whatever any team uploads
   within its quotas, so long as the disk has room and the memory limit isn't lowered. A result that
   I've been shown never changes.
6. Another team's huge batch, or its many batches, don't hold up mine.
7. Nobody outside my team can see, change or delete our batches.
8. One team alone can't use up all of the server's room.
9. A refused upload leaves no batch and no file behind.
10. The state after N entries is exactly the final state of a batch of just those N lines, in the
    same mode and read by the same rules.
11. An entry is shown with its own line, and following `next` gives every match once, in order.
12. However hard one team looks into its batches, other teams aren't held up and accepted batches
    still finish.
13. Adding comments or blank lines to a file that I upload changes no call's status or message, and
    doesn't change the final state. That includes a comment just before a line's LF, even after a CR.
14. Nothing that's written in a comment is ever run.
15. Anyone whose sign-up is accepted can be put in a team.
16. A batch that's already stored keeps its results, its matches and its earlier states.
17. A batch's page and its entries don't wait for earlier states to be found, whoever asked for those.

## Other rules
- Each batch starts on an empty hypervisor of its own, so a replay gives the same results.
- A parse error is a failure, so it stops a stop-on-error batch. After a batch has stopped, a line
  that doesn't parse is skipped, like any other.
- Every line is an entry, so line N of the results is about line N of the upload. One with nothing
  but spaces, tabs or a comment is `ok`, "Nothing to run". After a stop-on-error batch's failure it's
  `skipped`.
- A batch keeps the rules that it was accepted under, even if it hadn't finished. In an older one, a
  CR is ignored only if it's last on its line. In one from before there were comments, a blank line is
  also a parse error, and `#` is part of a word. That goes for its `about` filter and its earlier
  states too. Upload its file again to get the new rules.
- Anyone may sign up, and can do nothing until an admin puts them in one team.
- Turns are equal in size, not in time. Beside a batch that keeps its hypervisor full, another team's
  can run about ten times slower.
- An empty file has no entries, and finishes with an empty result file. A final LF doesn't add an entry.
- A byte order mark at the start of a line is ignored. Calls and names are case-sensitive.
- Only one CR after a call is ignored, so the first of two is part of a word. An entry's `call` leaves
  out a CR only if it's last on its line.
- A number out of its range is a parse error. A call with several faults reports the first, and a
  missing machine comes before a missing disk or snapshot.
- An upload that's too large, in bytes or in entries, gets 413, and none of it is run.
- A wrapped upload gets 415 even if it repeats an idempotency key, and leaves a new key unused. A bad
  query's 400 and a 413 for its bytes come first. An empty Content-Encoding counts as none.
- A file with CR line ends gets its 400 next, before its key, the quotas or the room are looked at. So
  it does even if it repeats the key of a batch that was accepted before there was that rule. A
  lone line with a CR, a comment after that and no LF counts as such a file.
- Quotas are checked at an upload, without counting that upload. So a team can go over by one
  upload, and by the results of its unfinished batches, which are always saved. Those can be
  several GiB.
- Refusals for size and quota come before `server_full`, and so does the answer to a repeat. But if
  large bodies that arrive together leave no memory to look at an upload, it just gets `server_full`.
- `server_full` always has the same message, which tells nothing of other teams' batches. It's also
  the answer to an upload that wouldn't fit an empty server.
- While uploads are refused for room, signing in, reading and deleting still work. Deleting a batch
  gives its room back at once.
- An idempotency key belongs to its operator in their present team, and lasts as long as its batch. A
  repeat shows the batch as it is now, and a different upload under the same key gets 409. An empty
  key gets 400.
- A team's own batches run side by side, and may finish in any order.
- A batch that can't save, as on a full disk, stays unfinished and is tried again until it's deleted.
- Comparing matches entries by their numbers. Two differ if their statuses or messages do, or if
  only one batch has that entry. The page's form offers only the 50 batches that are listed with it.
- Looking into a batch, for its entries, a comparison or an earlier state, changes nothing, counts
  against no quota, and works while uploads are refused for room.
- Looks are of two kinds, which don't wait for each other: earlier states, and all the rest. Of each
  kind, a team has one under way at a time, and the server has one for each 64 MiB of its memory
  limit, and at least two. A look gets 429 `try_again` after 30 s of waiting for either, or at once if
  its team has 32 of its kind open.
- Besides one for each team, open requests for earlier states may hold only half of the server's
  places for long requests, which is 192 at 128M. Any more get 429 `try_again` at once.
- A look whose batch is deleted under it may get 503, and then gets 404 when it's tried again.
- A call's 200 characters are Unicode code points, counted after bad bytes have become U+FFFD.
- An empty `after` on `/state` gets 400, since it isn't a filter or a whole number. An N that's too
  large gets 400 even while the batch runs, but another team's batch gets 404 first.
- The page of the state before an entry works once that entry has been run, and gets 409 until then.
- A page shows one message at a time, the latest. "Updates have stopped" goes at the next update that
  works, unless no more can come. An update that works leaves any other message there.
- Batches stay with the team when an operator leaves it, and are kept until someone deletes them.
- Someone in no team gets 403 from a team's routes, whatever else is wrong with their request.
- An admin sees no batches unless they put themselves in a team.

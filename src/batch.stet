// A batch as it's stored, and as an operator sees it.
import error
import json { Json }
import server/attachments { File }
import ./calls { Syntax }
import ./outcomes { Outcome }
import ./runner { Mode }

pub const max_entries = 1_000_000

pub type EntryCount = Int where 0 <= it <= max_entries

// The page names a batch after its file, so this has room for any file's name.
pub type BatchName = Text where it.char_count() <= 255, "can be at most 255 characters"

pub data Reports { results: File, state: File }

pub type Stage =
  | running
  | reporting(state: File)  // Every entry has been run, and the result file is still to be written.
  | finished(Reports)

// How the entries that have been run so far ended.
pub data Tally is Json { ok: Size = 0, failed: Size = 0, skipped: Size = 0 }

pub fn Tally.done(self) -> Int { @ok + @failed + @skipped }

pub fn Tally.add(edit self, outcomes: [Outcome]) {
  claim @ok + @failed + @skipped == old @ok + old @failed + old @skipped + outcomes.size

  @ok += outcomes.count(outcome => outcome.is_ok())
  @failed += outcomes.count(outcome => outcome.is_failure())
  @skipped += outcomes.count(outcome => outcome is :skipped)
}

pub data Batch {
  name: BatchName,
  mode: Mode,
  syntax: Syntax = :before_comments,  // The default is for batches that were stored without one.
  uploaded_at: Moment,
  upload: File,
  repeat_key: Text? = none,  // a hash of the uploader's id and their idempotency key
  entries: EntryCount,
  stage: Stage = :running,
  tally: Tally = Tally {},
}

pub fn Batch.is_finished(self) -> Bool { @stage is :finished(_) }

pub fn Batch.reports(self) -> Reports {
  :finished(reports) =
    @stage else fail error.conflict("the batch hasn't finished", code: "not_finished")
  reports
}

// The lines that one turn has still to run.
pub data Input { text: List<u8> }

// The outcomes of the entries that one turn ran.
pub data Piece { outcomes: List<Outcome> }

// Operators aren't told of `reporting`, which counts as running.
pub type ShownStage = running | finished

pub data Summary {
  id: Text,
  name: Text,
  mode: Mode,
  uploaded_at: Moment,
  bytes: Int,
  stage: ShownStage,
  entries: Int,
  done: Int,
  tally: Tally,
  first_failure: Int?,
}

pub Summary is Json { writes_null = true }

pub fn Batch.summary(self, id: Str, first_failure: Int?) -> Summary {
  Summary {
    id,
    name: @name,
    mode: @mode,
    uploaded_at: @uploaded_at,
    bytes: @upload.blob.size,
    stage: if @is_finished() { :finished } else { :running },
    entries: @entries,
    done: @tally.done(),
    tally: @tally,
    first_failure,
  }
}

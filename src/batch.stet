// A batch as it's stored, and as an operator sees it.
import json { Json }
import server/attachments { File }
import ./runner { Mode }

pub type BatchName = Text where it.size <= 200, "can be at most 200 bytes"

pub data Batch { name: BatchName, mode: Mode, uploaded_at: Moment, upload: File }

pub data Summary is Json { id: Text, name: Text, mode: Mode, uploaded_at: Moment, bytes: Int }

pub fn Batch.summary(self, id: Str) -> Summary {
  Summary { id, name: @name, mode: @mode, uploaded_at: @uploaded_at, bytes: @upload.blob.size }
}

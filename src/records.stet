// The undo record: what each repair changes, and why.
import json { Json }
import system { FileTime }
import ./tree { Digest, Mode }

pub data State { date: FileTime, mode: Mode }

pub data Change {
  path: Text,
  size: Int,
  digest: Digest?,
  before: State,
  after: State,
  evidence: List<Text>,
} where before.date == after.date or digest is not none, "a change of date needs a digest"

pub data Record {
  folder: Text,  // its full path, so that the record isn't used on any other
  changes: List<Change>,
}

pub Record is Json { is_saved = true }

// FAT rounds a date to two seconds, and other disks to less.
pub fn is_stored_form(stored: FileTime, wanted: FileTime) -> Bool {
  stored == wanted or -2s < stored.moment() - wanted.moment() < 2s
}

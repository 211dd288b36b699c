// Makes up what really happened to a folder, and says what a repair should come to. It uses none of
// the program's rules. The move has two batches, two hours apart. The second only gets its dates
// back if it's named.
import ./samples { day, hour, minute, prose }
import ./tree { Mode }

pub table Access | mode: Mode {
  private        | 0o600
  read_only      | 0o444
  ordinary       | 0o644
  shared         | 0o664
  program        | 0o755
}

// The mode that a careless copy gives to every file.
pub table Copier | mode: Mode {
  ordinary       | 0o644
  shared         | 0o664
  from_fat       | 0o777
}

pub table Coverage | is_in_careful: Bool | is_in_careless: Bool {
  both             | true                | true
  careful          | true                | false
  careless         | false               | true
  neither          | false               | false
}

pub table Fate           | is_saved_since: Bool {
  kept                   | false
  edited_between_backups | false
  edited_before_move     | false
  saved_again            | true
  edited                 | true
  reverted               | true  // to the text of an earlier draft
  copied_back            | true  // likewise, but if it's in place, the draft is there too
  replaced               | true  // by an unrelated text
}

pub type Folder = pilot | finale
pub type Whereabouts = in_place | renamed | moved_away

pub data Script {
  folder: Folder = :pilot,
  access: Access = :shared,
  coverage: Coverage = :both,
  fate: Fate = :kept,
  whereabouts: Whereabouts = :in_place,
  is_in_second_batch: Bool = false,
  is_locked_since: Bool = false,
}

pub data History { copier: Copier, is_named: Bool, scripts: List<Script> } where scripts.size <= 10

// A file, whose date counts seconds from the start of the move.
pub data Entry { path: Text, contents: Text, seconds: Int, mode: Mode }

pub data Folders {
  careful: List<Entry> = [],
  careless: List<Entry> = [],
  first_half: List<Entry> = [],  // the careful backup of the first batch
  second_half: List<Entry> = [],
  moved: List<Entry> = [],
  repaired: List<Entry> = [],
}

pub fn History.folders(self) -> Folders {
  // Three files in each batch are left as they were copied, which is the least that shows a batch.
  untouched = List.filled_by(6, n => Script { is_in_second_batch: n >= 3 })
  var folders = Folders {}
  for n, script in untouched + @scripts { folders.add(n, script, @copier.mode, @is_named) }
  folders
}

fn Folders.add(edit self, n: Int, script: Script, copied_mode: Mode, is_named: Bool) {
  first_draft = prose(n, 60)
  written = Entry {
    path: "{script.folder}/{n}",
    contents: first_draft + prose(100 + n, 20),
    seconds: -(n + 10) * 7 * day,
    mode: script.access.mode,
  }

  revised = written.contents + " FADE OUT."
  draft = Entry {
    ..written,
    path: "drafts/{n}-first",
    contents: first_draft,
    seconds: written.seconds - day,
  }

  var copied = Entry { ..written, seconds: -30 * day - n, mode: copied_mode }
  if script.fate is :edited_between_backups { copied.contents = revised }
  if script.coverage.is_in_careless { @careless.push(copied) }
  if script.coverage.is_in_careful {
    @careful.push(written)
    @careful.push(draft)
    edit half = if script.is_in_second_batch { @second_half } else { @first_half }
    half.extend([written, draft])
    if script.fate is :copied_back and script.whereabouts is :in_place {
      @moved.push(Entry { ..draft, seconds: 0, mode: copied_mode })
      @repaired.push(draft)
    }
  }

  batch_start = if script.is_in_second_batch { 2 * hour } else { 0 }
  now = Entry {
    path: match script.whereabouts {
      :in_place => written.path
      :renamed => "{written.path}-final"
      :moved_away => "done/{n}"
    },
    contents: match script.fate {
      :kept | :saved_again => written.contents
      :edited | :edited_before_move | :edited_between_backups => revised
      :reverted | :copied_back => first_draft
      :replaced => prose(200 + n, 80)
    },
    seconds: batch_start + if script.fate.is_saved_since { (n - 5) * 10 * minute } else { n },
    mode: if script.is_locked_since { 0o600 } else { copied_mode },
  }

  var repaired = copy now
  if script.coverage is not :neither and script.fate is not :replaced {
    best = if script.coverage.is_in_careful { written } else { copied }
    if script.fate is :kept { repaired.seconds = best.seconds }
    if script.fate is :edited_between_backups and script.coverage.is_in_careless {
      repaired.seconds = copied.seconds
    }

    if script.is_in_second_batch and not is_named { repaired.seconds = now.seconds }
    if not script.is_locked_since { repaired.mode = best.mode }
  }

  @moved.push(now)
  @repaired.push(repaired)
}

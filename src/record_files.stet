// Reads and writes the undo record. No other module writes any file.
import io
import json
import ./messages { Refusal }
import ./records { Record }

pub fn load_if_any(path: Path, folder: Path) -> Record? {
  if io.exists(path) { load(path, folder) } else { none }
}

// A backup's files look just like repaired ones, so a record is refused for any folder but its own.
pub fn load(path: Path, folder: Path) -> Record {
  claim if succeeds {
    any io.read(from, _) returned text {
      from == path and json.decode_saved<Record>(text) returns decoded and decoded == result
    }
  }

  claim if succeeds {
    any io.real_path(of) returned full { of == folder and full == result.folder }
  }

  // A device or a pipe may never end, so it isn't read.
  claim before io.read(from, _) {
    any io.stat(of) returned found { of == from and (found is none or found?.kind == :file) }
  }

  if io.stat(path) is some(stat) and stat.kind is not :file {
    fail Refusal { reason: "{path.display()}: the record has to be an ordinary file" }
  }

  record = json.decode_saved<Record>(io.read(path)) catch json.Error(e) {
    fail Refusal { reason: "{path.display()} isn't an undo record: {e}" }
  }

  if record.folder != io.real_path(folder) {
    fail Refusal { reason: "{path.display()} is the record of another folder, {record.folder}" }
  }

  record
}

pub fn save(path: Path, record: Record, is_new: Bool) {
  claim if succeeds { io.save_new returned _ or io.save returned _ }
  claim before io.save(to, text, durable) {
    to == path and json.means_as_saved(text, record) and durable and not is_new
  }

  claim before io.save_new(to, text, _) { to == path and json.means_as_saved(text, record) }
  claim never uses files except [io.save, io.save_new]

  text = json.pretty(json.encode(record)) + "\n"
  if is_new { io.save_new(path, text) } else { io.save(path, text) }
}

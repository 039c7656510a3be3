// Keeps the plate in its file.
import io
import json
import ./plate { Plate }

pub type Worksheet {
  // None after a save has failed, when the file could hold either plate.
  saved: Plate?,
  // What the file may hold if nobody else has written it. A save that failed may still have been
  // made, so there can be several.
  expected: List<List<u8>>,
  has_written: Bool = false,
}

// A file that's missing is an empty plate, and isn't made until the plate changes.
pub fn open(path: Path) -> (Worksheet, Plate) {
  contents = io.read(path) catch io.Error { reason: :missing, .. } {
    return (Worksheet { saved: Plate.new(), expected: [] }, Plate.new())
  }

  sheet = json.decode_saved<Plate>(contents)
  (Worksheet { saved: sheet, expected: [contents] }, sheet)
}

pub fn Worksheet.has_saved(self, sheet: Plate) -> Bool { @saved == sheet }

// Fails with `changed` if another session or program has written the file.
pub fn Worksheet.save(edit self, path: Path, sheet: Plate) {
  if @has_saved(sheet) { return }
  contents = encode(sheet).into_bytes()
  @saved = none
  @expected.push_unique(contents)
  io.update(path, wait: 2s, current => {
    if current is some(found) and not @expected.any(it => it == found) {
      fail io.error(path, :changed)
    }

    copy contents
  })

  (@saved, @expected, @has_written) = (sheet, [contents], true)
}

// Saves at the end of a session. If the file has since lost what this session wrote there, the
// session has the only copy, so that counts as unsaved.
pub fn Worksheet.save_finally(edit self, path: Path, sheet: Plate) {
  if @has_written and not @is_as_expected(path) { @saved = none }
  @save(path, sheet)
}

// If the file can't be read, the save that follows makes it again or says what's wrong.
fn Worksheet.is_as_expected(self, path: Path) -> Bool {
  found = io.read(path) catch _ { return false }
  @expected.has(found)
}

pub fn encode(sheet: Plate) -> Text { json.encode(sheet) + "\n" }

// What this run has exported. That decides which files it may replace without asking.
import ./plate { Plate }

// A file that an export would replace, and that isn't as this run left it.
pub data FileInTheWay {
  name: Text,
  contents: Frozen<List<u8>>,
  // Whether she has just agreed to replace it, when it held something else.
  has_changed: Bool,
}

data Export { name: Text, plate: Frozen<Plate> }

pub type ExportLog {
  latest: Export?,
  // What was last written to each file, by the file's real path.
  written: Map<Text, Frozen<List<u8>>>,
}

pub fn ExportLog.new() -> ExportLog { ExportLog { latest: none, written: Map() } }

pub fn ExportLog.add(edit self, name: Str, real_path: Str, sheet: Plate, take contents: List<u8>) {
  @written[real_path] = Frozen.of(contents)
  @latest = Export { name, plate: Frozen.of(sheet) }
}

pub fn ExportLog.latest_name(self) -> Str? { (try @latest).name }

pub fn ExportLog.is_file_untouched(self, real_path: Str, contents: [u8]) -> Bool {
  @written.get(real_path) is some(written) and written.value == contents
}

pub fn ExportLog.has_plate_changed(self, current: Plate) -> Bool {
  @latest is some(export) and export.plate.value != current
}

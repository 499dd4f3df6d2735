// The folder that has one walk's record and results. It's held open, so that if she renames it, the
// form still saves there, and not in a folder that has taken its name.
import file_details
import io
import json
import system { Stat }
import ./failure { Failure }
import ./sheet { Sheet }

pub const record_file = "record.json"

pub type OtherWalk {}

pub OtherWalk is Shown {
  fn text(self) -> LogLine { "record.json was replaced while this form was open" }
}

pub table ResultFile | file_name: Str {
  plots              | "plot-scores.csv"
  varieties          | "variety-summary.csv"
}

// The bytes of record.json. They're frozen because each key copies the view's state.
type RecordBytes = Frozen<List<u8>>

// The sheet that the folder holds. A save that fails may leave the bytes that were `found` before
// it, or those that it `tried` to write, so either is this walk's. This is apart from WalkFolder
// because a save changes it, and the view can only change its own state, which has to be copyable.
pub type SavedSheet {
  pub readonly sheet: Sheet,
  found: RecordBytes? = none,
  tried: RecordBytes? = none,
}

// A folder that has no record yet is taken to hold a blank sheet.
pub fn SavedSheet.of_new_walk(take blank: Sheet) -> SavedSheet { SavedSheet { sheet: blank } }

pub type WalkFolder {
  path: Path,
  folder: io.Folder,
  _lock: io.Lock,
  record_name: Text,        // record.json, or the file in the folder that it's a link to
  field_file: ResultFile?,  // the result whose name she has given to the field file, if any
}

// Only one form may have the folder, since two would overwrite each other's scores.
pub fn WalkFolder.open(path: Path, field_path: Path) -> WalkFolder {
  claim if succeeds { io.Folder.lock(result.folder, _, _) returned _ }

  {
    folder = io.Folder.open_or_create(path)
    lock = folder.lock(0s)
    record_name = file_details.resolve_inside_text(path, record_file, :follow)
    field_files = ResultFile.all.filter(file => leads_to(field_path, folder.stat(file.file_name)))
    refuse_stray_results(folder, field_files)
    WalkFolder { path, folder, _lock: lock, record_name, field_file: field_files.last() }
  } catch io.Error(e) {
    if e.reason is :busy {
      fail Failure { message: "another form is open in that folder" }
    }

    fail Failure { message: "can't use the folder: {e}" }
  }
}

fn leads_to(path: Path, file: Stat?) -> Bool {
  own = file else return false
  io.stat(path) is some(other) and own.is_same_file(other)
}

// Refuses results that have lost their record, since a new walk's would replace them.
fn refuse_stray_results(folder: io.Folder, field_files: [ResultFile]) {
  for file in ResultFile.all {
    if not field_files.has(file)
        and folder.exists(file.file_name)
        and not folder.exists(record_file) {
      fail Failure {
        message: "that folder has another walk's {file.file_name}, so move it or use a new folder",
      }
    }
  }
}

fn WalkFolder.read_record(self) -> RecordBytes? {
  bytes = @folder.read(@record_name) catch io.Error { reason: :missing, .. } { return none }
  Frozen.of(bytes)
}

// Returns none if the folder has no record.
pub fn WalkFolder.load(self) -> SavedSheet? {
  found = @read_record() catch e { fail Failure { message: "can't read the record: {e}" } }
  bytes = try found
  sheet = json.decode_saved<Sheet>(bytes) catch e {
    fail Failure { message: "record.json is damaged: {e}" }
  }

  if sheet.has_damaged_recheck() {
    fail Failure { message: "record.json is damaged: its recheck's next plot isn't in doubt" }
  }

  SavedSheet { sheet, found }
}

// The lock only keeps out other forms, and she may have copied another walk's files in.
fn WalkFolder.read_own_record(self, saved: SavedSheet) -> RecordBytes? {
  bytes = @read_record()
  if bytes is not none and bytes != saved.found and bytes != saved.tried { fail OtherWalk {} }
  bytes
}

pub fn WalkFolder.save(self, edit saved: SavedSheet, sheet: Sheet) {
  text = json.encode(sheet)
  (saved.found, saved.tried) = (@read_own_record(saved), Frozen.of(copy text.bytes))
  @folder.save(@record_name, text)
  saved.sheet = sheet
}

pub fn WalkFolder.save_result(self, saved: SavedSheet, file: ResultFile, contents: [u8]) {
  if @field_file == file {
    fail Failure { message: "the results would overwrite the field file, so rename it" }
  }

  {
    _ = @read_own_record(saved)
    @folder.save(file.file_name, contents)
  } catch e {
    fail Failure { message: "can't write the results: {e}" }
  }
}

// Where she'll find one of its files.
pub fn WalkFolder.describe(self, file: ResultFile) -> Text {
  // If the path can't be followed now, it's no use to her either.
  has_moved = not (leads_to(@path, @folder.stat()) catch _ { false })
  if has_moved {
    "{file.file_name} in the folder that used to be {@path.display()}"
  } else {
    @folder.name_of(file.file_name)
  }
}

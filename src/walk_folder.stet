// The folder that has one walk's record and results. It's held open, so that if she renames it, the
// form still saves there, and not in a folder that has taken its name.
import file_details
import io

pub type OtherWalk {}

pub OtherWalk is Shown {
  fn text(self) -> LogLine { "record.json was replaced while this form was open" }
}

// The bytes of record.json. They're frozen because each key copies the view's state.
pub type Record = Frozen<List<u8>>

// What record.json may hold if it's still this walk's: what was last found there, and what the form
// last tried to save. A save that fails may leave either.
pub data OwnRecords { found: Record?, tried: Record? = none }

// `record_name` is record.json, or the file in the folder that it's a link to.
pub type WalkFolder { path: Path, folder: io.Folder, _lock: io.Lock, record_name: Text }

// Fails with :busy if another form has the folder, since they would overwrite each other's scores.
pub fn WalkFolder.open(path: Path) -> WalkFolder {
  claim if succeeds { io.Folder.lock(result.folder, _, _) returned _ }

  folder = io.Folder.open_or_create(path)
  lock = folder.lock(0s)
  record_name = file_details.resolve_inside_text(path, "record.json", :follow)
  WalkFolder { path, folder, _lock: lock, record_name }
}

pub fn WalkFolder.read_record(self) -> Record? {
  bytes = @folder.read(@record_name) catch io.Error { reason: :missing, .. } { return none }
  Frozen.of(bytes)
}

// The lock only keeps out other forms, and she may have copied another walk's files in.
fn WalkFolder.read_own_record(self, own: OwnRecords) -> Record? {
  record = @read_record()
  if record is not none and record != own.found and record != own.tried { fail OtherWalk {} }
  record
}

pub fn WalkFolder.save_record(self, edit own: OwnRecords, record: [u8]) {
  own = OwnRecords { found: @read_own_record(own), tried: Frozen.of(copy record) }
  @folder.save(@record_name, record)
}

pub fn WalkFolder.save_beside_record(self, own: OwnRecords, name: Str, contents: [u8]) {
  _ = @read_own_record(own)
  @folder.save(name, contents)
}

pub fn WalkFolder.has(self, name: Str) -> Bool { @folder.exists(name) }

// Whether the path leads to this file of the folder, or to the folder itself if `name` is empty.
pub fn WalkFolder.is_at(self, name: Str, path: Path) -> Bool {
  own = @folder.stat(name) else return false
  io.stat(path) is some(other) and own.is_same_file(other)
}

// Where she'll find one of its files.
pub fn WalkFolder.describe(self, name: Str) -> Text {
  // If the path can't be followed now, it's no use to her either.
  has_moved = not (@is_at("", @path) catch _ { false })
  if has_moved {
    "{name} in the folder that used to be {@path.display()}"
  } else {
    @folder.name_of(name)
  }
}

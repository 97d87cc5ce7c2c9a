// What the program last read or wrote in the folder, so that it can tell if that has changed.
import file_changes { Snapshot }
import io
import xxh

// A file in the county's folder, or in its exports/.
pub data File { name: Text, is_export: Bool = false }

pub fn File.path(self, folder: Path) -> Path {
  if @is_export { "{folder}/exports/{@name}" } else { "{folder}/{@name}" }
}

pub File is Shown {
  fn text(self) -> Text {
    if @is_export { "exports/{@name}" } else { @name }
  }
}

// A hash of a file's contents, or none if there's no file.
type Version = u64?

fn version_of(contents: [u8]?) -> Version { xxh.xxh64(try contents) }

// This tells a folder from another that has taken its name.
type FolderId { device: Int, inode: Int }

fn id_of(folder: Path) -> FolderId? {
  io.stat(folder).map(found => FolderId { device: found.device, inode: found.inode })
}

pub type Sources {
  folder_id: FolderId,
  // For each file, the versions that are the program's own. A failed save leaves two.
  known: Map<File, List<Version>> = Map(),
}

pub fn Sources.new(folder: Path) -> Sources {
  Sources { folder_id: id_of(folder) else fail io.error(folder, :missing) }
}

// If a file is read twice, the first counts, so that a change in between is noticed too.
pub fn Sources.record_read(edit self, file: File, contents: [u8]?) {
  if not @known.has(file) { @known[file] = [version_of(contents)] }
}

pub fn Sources.record_write(edit self, file: File, contents: [u8]) {
  @known[file] = [version_of(contents)]
}

pub type Difference = changed | appeared | gone

// Someone else has done this to a file, or to the folder.
pub data Outdated { name: Text, difference: Difference }

pub fn Outdated.message(self) -> Text { "{@name} has {@difference.name}" }

pub fn Sources.check_folder(self, folder: Path) {
  if id_of(folder) != @folder_id { fail Outdated { name: "the folder", difference: :gone } }
}

// Fails unless every file is as the program left it. `exports` are those that are there now, so
// that one that has appeared is noticed too.
pub fn Sources.check_files(self, folder: Path, exports: [File]) {
  known = @known.keys()
  for file in Set.of(known.filter(file => not file.is_export) + exports + known) {
    _ = @check(folder, file)
  }
}

// Reads a file, and fails unless it's as the program left it.
fn Sources.check(self, folder: Path, file: File) -> Snapshot {
  found = file_changes.snapshot(file.path(folder))
  versions = @known.get(file) else [none]
  if versions.has(version_of(found.bytes)) { return found }
  if found.bytes is none { fail Outdated { name: "{file}", difference: :gone } }
  fail Outdated {
    name: "{file}",
    difference: if versions == [none] { :appeared } else { :changed },
  }
}

// Saves a file, unless someone else has changed, created or removed it.
pub fn Sources.save(edit self, folder: Path, file: File, contents: [u8]) {
  @check_folder(folder)
  found = @check(folder, file)

  // A save can fail before the file is replaced, or after.
  @known[file] = [version_of(found.bytes), version_of(contents)]
  found.replace_if_unchanged(file.path(folder), contents)
  @record_write(file, contents)
}

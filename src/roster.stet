// Finds and reads the pupils' programs. A file that can't be used only fails its own pupil.
import file_details
import io
import printf { replace_control_chars }
import ./lexer { max_file_bytes }
import ./machine { Pupil, Source }

// An ordinary exercise fits in this, so it's allowed however little storage the lesson has.
const least_source_limit = 10_000

const extension = ".gil"

// `path` is as the teacher would write it, and tells apart pupils whose files have the same name.
data Found { path: Text, location: Location }

// A file that the teacher named may be a link, but one that was found in a folder may not.
type Location = named(Path) | in_folder(Path, name: Text) | unreachable(io.Error)

// No file is read until all have been found, since their number decides how large each may be.
pub type Roster { found: List<Found> = [] }

pub fn Roster.new() -> Roster { Roster {} }

// Adds a file, or each .gil file in a folder apart from the teacher's own. Fails only if there's
// nothing at `path`: whatever else is wrong with it is for one pupil to fail with.
pub fn Roster.add(edit self, path: Path, spelled: Str, teacher_files: [io.Stat]) {
  // A pattern can list a folder that can't be searched, so a path that's locked away may exist.
  exists = io.exists(path) catch io.Error { reason: :denied, .. } { true }
  if not exists { fail io.error(path, :missing) }

  @found.append(files_at(path, spelled, teacher_files) catch error {
    location = Location.unreachable(io.Error { ..error, path: spelled })
    [Found { path: spelled.trim_suffix("/"), location }]
  })
}

// A name that ends in .gil is never taken for a folder, since a pattern such as class/*.gil names
// whatever the pupils left there.
fn files_at(path: Path, spelled: Str, teacher_files: [io.Stat]) -> List<Found> {
  stat = io.stat(path) else fail io.error(path, :missing)
  if stat.kind != :folder or spelled.ends_with(extension) {
    if is_among(stat, teacher_files) { return [] }
    if stat.kind != :file { fail io.error(path, :not_file) }
    return [Found { path: spelled, location: :named(path) }]
  }

  var files = List<Found>()
  for entry in io.Folder.open_to_read(path).list() {
    if not entry.name.ends_with(extension) or is_among(entry.stat, teacher_files) { continue }
    location = Location.in_folder(path, entry.name)
    files.push(Found { path: "{spelled.trim_suffix("/")}/{entry.name}", location })
  }

  files
}

fn is_among(stat: io.Stat, files: [io.Stat]) -> Bool { files.any(file => file.is_same_file(stat)) }

// Reads the files, for a lesson that has `memory` cells.
pub fn Roster.pupils(self, memory: Size) -> List<Pupil> {
  claim result.size == @found.size and every at, pupil in result {
    every other in 0..at { result[other].name != pupil.name }
  }

  claim result.sum(pupil => pupil.source.size()) <= max(memory, 10_000 * result.size)

  sources = @found.map(file => file.source(source_limit(memory, @found.size)))
  named_pupils(@found, sources)
}

// Returns the most bytes that a file may have. Code takes no cells, so only this bounds its memory.
fn source_limit(memory: Size, pupils: Size) -> Size {
  require pupils > 0

  (memory / pupils).clamp(least_source_limit, max_file_bytes)
}

fn Found.source(self, max_bytes: Size) -> Source {
  claim result.size() <= max_bytes

  bytes = @read(max_bytes) catch error {
    if error.reason is not :too_large { return :unreadable("can't read {error.unquoted()}") }
    hint = if max_bytes < max_file_bytes { "; see --memory" } else { "" }
    return :unreadable("the file has more than {max_bytes.with_commas()} bytes{hint}")
  }

  :text(bytes.into_text() else return :unreadable("the file isn't UTF-8 text"))
}

fn Found.read(self, max_bytes: Size) -> List<u8> {
  match @location {
    // A pipe could wait forever, and a pupil can put one in their file's place at any moment.
    :named(path) => file_details.open_regular_file(path).read_all(max_bytes) catch error {
      fail io.Error { ..error, path: @path }  // It may have been given a "./".
    }
    :in_folder(folder, name) => io.Folder.open_to_read(folder).read(name, max_bytes)
    :unreachable(error) => fail error
  }
}

// A pupil is named after their file, or after its whole path if another file could go by that name.
// A policy may print a name, so it mustn't hold a line break.
fn named_pupils(files: [Found], sources: [Source]) -> List<Pupil> {
  require sources.size == files.size

  // Every file has a pupil of its own, and no two have the same name.
  claim result.size == files.size and every at, pupil in result {
    pupil.source == sources[at] and every other in 0..at { result[other].name != pupil.name }
  }

  paths = files.map(file => replace_control_chars(file.path))
  var uses = Map<Text, Int>()
  for path in paths {
    uses.increment(short_name(path))
    if path != short_name(path) { uses.increment(path) }
  }

  var pupils = List<Pupil>(), taken = Set<Text>()
  for at, path in paths {
    invariant every pupil in pupils { taken.has(pupil.name) }

    var name: Text = if uses.get(short_name(path)) == 1 { short_name(path) } else { path }
    while taken.has(name) { name.add(" #{at + 1}") }
    taken.add(name)
    pupils.push(Pupil { name, source: sources[at] })
  }

  pupils
}

fn short_name(path: Str) -> Str {
  (_, name) = path.cut_last('/')
  (name else path).trim_suffix(extension)
}

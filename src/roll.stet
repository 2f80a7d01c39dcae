// Finds and reads the pupils' programs. A file that can't be used only fails its own pupil.
import file_details
import io
import printf { replace_control_chars }
import ./machine { Pupil, Source }

// Compiling isn't paid for in steps or cells, so one pupil's file mustn't make it take long.
pub const max_source_bytes = 1_000_000

const extension = ".gil"

// `path` is as the teacher would write it, and tells apart pupils whose files have the same name.
data Found { path: Text, source: Source }

pub type Roll { found: List<Found> = [] }

pub fn Roll.new() -> Roll { Roll {} }

// Adds a file, or each .gil file in a folder apart from the policy. Fails if there's nothing at
// `path`, or if it's a folder that can't be listed. A name that ends in .gil is never taken for a
// folder, since a pattern such as class/*.gil names whatever the pupils left there.
pub fn Roll.add(edit self, path: Path, spelled: Str, policy: io.Stat?) {
  if file_details.metadata(path, follow: false) is none { fail io.error(path, :missing) }
  if not spelled.ends_with(extension) and io.stat(path)?.kind == :folder {
    folder = io.Folder.open_to_read(path)
    for entry in folder.list() {
      if not entry.name.ends_with(extension) or is_policy(entry.stat, policy) { continue }
      source = source_from(() => folder.read(entry.name, max_source_bytes))
      @found.push(Found { path: "{spelled.trim_suffix("/")}/{entry.name}", source })
    }
  } else {
    var is_teachers = false
    source = source_from(() => {
      stat = io.stat(path) else fail io.error(path, :missing)
      is_teachers = is_policy(stat, policy)
      if stat.kind != :file { fail io.error(path, :not_file) }  // A pipe could wait forever.
      io.read(path, max_source_bytes)
    })

    if not is_teachers { @found.push(Found { path: spelled, source }) }
  }
}

fn is_policy(stat: io.Stat, policy: io.Stat?) -> Bool {
  policy is some(file) and file.is_same_file(stat)
}

fn source_from(read: fn() -> List<u8> fails io.Error) -> Source {
  bytes = read() catch error {
    return :unreadable(
      if error.reason is :too_large {
        "the file has more than {max_source_bytes.with_commas()} bytes"
      } else {
        "can't read {error.unquoted()}"
      }
    )
  }

  :text(bytes.into_text() else return :unreadable("the file isn't UTF-8 text"))
}

// A pupil is named after their file, or after its whole path if another file could go by that name.
// A policy may print a name, so it mustn't hold a line break.
pub fn Roll.pupils(self) -> List<Pupil> {
  // Every file has a pupil of its own, and no two have the same name.
  claim result.size == @found.size and every at, pupil in result {
    pupil.source == @found[at].source and every other in 0..at { result[other].name != pupil.name }
  }

  paths = @found.map(file => replace_control_chars(file.path))
  var uses = Map<Text, Int>()
  for path in paths {
    uses.increment(short_name(path))
    if path != short_name(path) { uses.increment(path) }
  }

  var pupils = List<Pupil>(), taken = Set<Text>()
  for at, path in paths {
    invariant every pupil in pupils { taken.has(pupil.name) }

    var name: Text = if uses.get(short_name(path)) == 1 { short_name(path) } else { path }
    while taken.has(name) { name.add(" #{at + 1}") }
    taken.add(name)
    pupils.push(Pupil { name, source: @found[at].source })
  }

  pupils
}

fn short_name(path: Str) -> Str {
  (_, name) = path.cut_last('/')
  (name else path).trim_suffix(extension)
}

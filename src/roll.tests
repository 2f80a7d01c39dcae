import system { FakeDisk }

with Fs, Disk, FileInfo, FileControl = FakeDisk.new()

// What a pupil may leave in the class's folder in place of a program.
type Litter =
  | broken_link
  | looping_link
  | link_to_class
  | link_to_locked_folder
  | locked_file
  | folder
  | locked_folder

fn Litter.leave_at(self, path: Path) {
  match self {
    :broken_link => file_details.make_symlink("nowhere", path)
    :looping_link => file_details.make_symlink("budi.gil", path)
    :link_to_class => file_details.make_symlink(".", path)
    :link_to_locked_folder => {
      file_details.make_folder("locked", 0)
      file_details.make_symlink("../locked", path)
    }
    :locked_file => {
      io.save(path, "")
      file_details.chmod(path, 0)
    }
    :folder => io.make_folders(path)
    :locked_folder => file_details.make_folder(path, 0)
  }
}

test "whatever a pupil leaves fails only them, whether the folder is named or each file in it" {
  Fs.files["class/ani.gil"] = concat(["print(1)"])
  each(Litter.all).leave_at("class/budi.gil")

  var class = Roll.new()
  if each(true, false) {
    class.add("class", "class", [])
  } else {
    class.add("class/ani.gil", "class/ani.gil", [])
    class.add("class/budi.gil", "class/budi.gil", [])
  }

  pupils = class.pupils(1000)
  expect pupils.map(pupil => pupil.name) == ["ani", "budi"]
  expect pupils[0].source == :text("print(1)") and pupils[1].source is :unreadable(_)
}

test source_limit {
  0, 1                 => 10_000
  20_001, 2            => 10_000
  20_002, 2            => 10_001
  3_999_999, 4         => 999_999
  4_000_000, 4         => 1_000_000
  1_000_000_000_000, 1 => 1_000_000
}

test "the limit counts every pupil, wherever they're named and even if they fail" {
  Fs.files["a/ani.gil"] = concat([" ".repeat(12_000)])
  Fs.files["a/budi.gil"] = concat([" ".repeat(12_001)])
  io.make_folders("b/citra.gil")

  var class = Roll.new()
  class.add("a", "a", [])
  class.add("a/ani.gil", "a/ani.gil", [])
  class.add("a/budi.gil", "a/budi.gil", [])
  class.add("b", "b", [])

  fits = Source.text(" ".repeat(12_000))
  refused = Source.unreadable("the file has more than 12,000 bytes; see --memory")
  expect class.pupils(60_004)[..4].map(pupil => pupil.source) == [fits, refused, fits, refused]
}

fn names_of(paths: [Text]) -> List<Text> {
  files = paths.map(path => Found { path, location: :in_folder(".", path) })
  named_pupils(files, paths.map(_ => Source.text(""))).map(pupil => pupil.name)
}

test names_of {
  ["c/a\u{1}.gil", "c/a\u{2}.gil"]      => ["c/a\u{fffd}.gil", "c/a\u{fffd}.gil #2"]
  ["c/ani.gil", "c/b.gil", "c/ani.gil"] => ["c/ani.gil", "b", "c/ani.gil #3"]
}

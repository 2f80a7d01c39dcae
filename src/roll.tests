import system { FakeDisk }

with Fs, Disk, FileInfo, FileControl = FakeDisk.new()

// What a pupil may leave in the class's folder in place of a program.
type Litter =
  | broken_link
  | looping_link
  | link_to_class
  | link_to_locked_folder
  | locked_file
  | folder
  | locked_folder

fn Litter.leave_at(self, path: Path) {
  match self {
    :broken_link => file_details.make_symlink("nowhere", path)
    :looping_link => file_details.make_symlink("budi.gil", path)
    :link_to_class => file_details.make_symlink(".", path)
    :link_to_locked_folder => {
      file_details.make_folder("locked", 0)
      file_details.make_symlink("../locked", path)
    }
    :locked_file => {
      io.save(path, "")
      file_details.chmod(path, 0)
    }
    :folder => io.make_folders(path)
    :locked_folder => file_details.make_folder(path, 0)
  }
}

test "whatever a pupil leaves fails only them, whether the folder is named or each file in it" {
  Fs.files["class/ani.gil"] = concat(["print(1)"])
  each(Litter.all).leave_at("class/budi.gil")

  var class = Roll.new()
  if each(true, false) {
    class.add("class", "class", none)
  } else {
    class.add("class/ani.gil", "class/ani.gil", none)
    class.add("class/budi.gil", "class/budi.gil", none)
  }

  expect class.pupils().map(pupil => pupil.name) == ["ani", "budi"]
  expect class.pupils()[0].source == :text("print(1)")
    and class.pupils()[1].source is :unreadable(_)
}

fn names_of(paths: [Text]) -> List<Text> {
  class = Roll { found: paths.map(path => Found { path, source: :text("") }) }
  class.pupils().map(pupil => pupil.name)
}

test names_of {
  ["c/a\u{1}.gil", "c/a\u{2}.gil"]      => ["c/a\u{fffd}.gil", "c/a\u{fffd}.gil #2"]
  ["c/ani.gil", "c/b.gil", "c/ani.gil"] => ["c/ani.gil", "b", "c/ani.gil #3"]
}

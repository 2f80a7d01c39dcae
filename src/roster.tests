import system { FakeDisk }
import ./litter { Litter }

with Fs, Disk, FileInfo, FileControl = FakeDisk.new()

test "whatever a pupil leaves fails only them, whether the folder is named or each file in it" {
  Fs.files["class/ani.gil"] = concat(["print(1)"])
  each(Litter.all.filter(litter => litter != :empty_file)).leave_in("class", "budi.gil")

  var class = Roster.new()
  if each(true, false) {
    class.add("class", "class", [])
  } else {
    class.add("class/ani.gil", "class/ani.gil", [])
    class.add("class/budi.gil", "class/budi.gil", [])
  }

  pupils = class.pupils(1000)
  expect pupils.map(pupil => pupil.name) == ["ani", "budi"]
  expect pupils[0].source == :text("print(1)") and pupils[1].source is :unreadable(_)
}

// Returns the pupils of a class in which Budi's place comes between two others.
fn between_classmates(place: Str) -> List<Pupil> {
  Fs.files["class/ani/ani.gil"] = concat(["print(1)"])
  Fs.files["class/citra/citra.gil"] = concat(["print(3)"])

  var class = Roster.new()
  for spelled in ["class/ani", place, "class/citra"] {
    class.add(system.any_path(spelled), spelled, [])
  }

  class.pupils(1000)
}

fn fails_alone(place: Str) -> Bool {
  [ani, budi, citra] = between_classmates(place) else return false
  ani.source == :text("print(1)")
    and citra.source == :text("print(3)")
    and budi.source is :unreadable(reason)
    and reason.starts_with("can't read {place}: ")
}

test "so does whatever can't be read or listed in place of their folder" {
  io.make_folders("class")
  unusable = Litter.all.filter(litter => litter is not :empty_file | :folder | :link_to_class)
  each(unusable).leave_in("class", "budi")
  expect fails_alone(each("class/budi", "class/budi/"))
}

test "so does a file that a pattern found in a folder that can't be searched" {
  Litter.unsearchable_folder.leave_in("class", "budi")
  expect fails_alone("class/budi/main.gil")
}

test "a file that can't be read is named as the teacher wrote it" {
  Fs.files["budi.gil"] = []
  file_details.chmod("budi.gil", 0)
  expect fails_alone("budi.gil")
}

test "a name that doesn't exist stops the lesson" {
  place: Text = each("class/budi", "class/budi.gil", "class/ani/ani.gil/x", "x".repeat(300))
  expect between_classmates(place) fails io.Error { .. }
}

test source_limit {
  0, 1                 => 10_000
  20_001, 2            => 10_000
  20_002, 2            => 10_001
  3_999_999, 4         => 999_999
  4_000_000, 4         => 1_000_000
  1_000_000_000_000, 1 => 1_000_000
}

test "the limit counts every pupil, wherever they're named and even if they fail" {
  Fs.files["a/ani.gil"] = concat([" ".repeat(12_000)])
  Fs.files["a/budi.gil"] = concat([" ".repeat(12_001)])
  io.make_folders("b/citra.gil")

  var class = Roster.new()
  class.add("a", "a", [])
  class.add("a/ani.gil", "a/ani.gil", [])
  class.add("a/budi.gil", "a/budi.gil", [])
  class.add("b", "b", [])

  fits = Source.text(" ".repeat(12_000))
  refused = Source.unreadable("the file has more than 12,000 bytes; see --memory")
  expect class.pupils(60_004)[..4].map(pupil => pupil.source) == [fits, refused, fits, refused]
}

fn names_of(paths: [Text]) -> List<Text> {
  files = paths.map(path => Found { path, location: :in_folder(".", path) })
  named_pupils(files, paths.map(_ => Source.text(""))).map(pupil => pupil.name)
}

test names_of {
  ["c/a\u{1}.gil", "c/a\u{2}.gil"]      => ["c/a\u{fffd}.gil", "c/a\u{fffd}.gil #2"]
  ["c/ani.gil", "c/b.gil", "c/ani.gil"] => ["c/ani.gil", "b", "c/ani.gil #3"]
}

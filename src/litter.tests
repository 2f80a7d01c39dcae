// The kinds of thing that a pupil may leave in the class's folder, for the tests to try.
import file_details
import io
import system

pub type Litter =
  | empty_file
  | broken_link
  | looping_link
  | link_to_long_name
  | link_to_class
  | link_to_locked_folder
  | locked_file
  | folder
  | locked_folder
  | unsearchable_folder
  | pipe

pub fn Litter.leave_in(self, class: Path, name: Str) {
  path: Path = "{class}/{name}"
  match self {
    :empty_file => io.save(path, "")
    :broken_link => file_details.make_symlink("nowhere", path)
    :looping_link => file_details.make_symlink(system.any_path(name), path)
    :link_to_long_name => file_details.make_symlink(system.any_path("x".repeat(300)), path)
    :link_to_class => file_details.make_symlink(".", path)
    :link_to_locked_folder => {
      file_details.make_folder("{class}/../locked", 0)
      file_details.make_symlink("../locked", path)
    }
    :locked_file => {
      io.save(path, "")
      file_details.chmod(path, 0)
    }
    :folder => io.make_folders(path)
    :locked_folder => file_details.make_folder(path, 0)
    :unsearchable_folder => {
      io.make_folders(path)
      io.save("{path}/main.gil", "")
      file_details.chmod(path, 0o444)
    }
    :pipe => file_details.make_pipe(path, 0o644)
  }
}

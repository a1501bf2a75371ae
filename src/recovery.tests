import file_details
import system { FakeDisk }
import ./sheet { Sheet }

with Fs, Disk, FileInfo, FileControl = FakeDisk.new()

const first_copy: Path = "pump.recovered-1.json"

fn keep_titled(edit current: RecoveryCopy?, edit app: App, title: Str) -> Text {
  app.retitle(title)
  name = keep(edit current, "pump.json", app)
  expect Sheet.from_json(io.read("./{name}")).title == title
  name
}

test "a copy is named after the table's file, without its folder" {
  expect copy_name(each("pump.json", "../parts/pump.json", "pump"), 12) == "pump.recovered-12.json"
  expect copy_name("pump.v2.txt", 1) == "pump.v2.txt.recovered-1.json"
}

test "a table with the longest of names gets a copy" {
  var current: RecoveryCopy? = none
  name = keep(edit current, "./{"é".repeat(125)}.json", App(Sheet {}))
  expect name == "é".repeat(119) + ".recovered-1.json" and io.exists("./{name}")
}

type Obstacle = folder | dangling_link | link_out | read_only_file

fn Obstacle.put_at(self, path: Path) {
  io.remove(path)
  match self {
    :folder => io.make_folders(path)
    :dangling_link => file_details.make_symlink("nothing", path)
    :link_out => file_details.make_symlink("/tmp", path)
    :read_only_file => {
      io.save(path, "mine")
      file_details.chmod(path, 0o400)
    }
  }
}

test "whatever has a copy's name, or takes it later, is passed over" {
  var current: RecoveryCopy? = none, app = App(Sheet {})
  if each(true, false) {
    expect keep_titled(edit current, edit app, "A") == first_copy.display()
  }

  each(Obstacle.all).put_at(first_copy)
  expect keep_titled(edit current, edit app, "B") == "pump.recovered-2.json"
  expect not io.exists("nothing")
}

test "a copy that's made read-only is left for another" {
  var current: RecoveryCopy? = none, app = App(Sheet {})
  _ = keep_titled(edit current, edit app, "A")
  file_details.chmod(first_copy, 0o400)
  expect keep_titled(edit current, edit app, "B") == "pump.recovered-2.json"
}

test "a copy goes on once its folder can be written again" {
  var current: RecoveryCopy? = none, app = App(Sheet {})
  _ = keep_titled(edit current, edit app, "A")
  file_details.chmod(".", 0o500)
  expect keep_titled(edit current, edit app, "B") fails io.Error { reason: :denied, .. }
  file_details.chmod(".", 0o700)
  expect keep_titled(edit current, edit app, "C") == first_copy.display()
}

import file_details
import system { FakeDisk }
import unix

with Fs, Disk, FileInfo, FileControl = FakeDisk.new(), Process = unix.FakeProcess.new()

fn write_sheet(contents: Str) { replace("sheets", add => add("ships/A.txt", contents)) }

test "a file that's added while the sheets are being made is kept" {
  write_sheet("old")
  expect replace("sheets", add => {
    add("ships/A.txt", "new")
    Fs.files["sheets/notes.txt"] = []
  }) fails NotOurs { name: "notes.txt" }

  expect io.exists("sheets/notes.txt") and io.read_text("sheets/ships/A.txt") == "old"
}

test "a file that has taken the name of one of our folders is kept" {
  write_sheet("old")
  io.remove_tree("sheets/ships")
  io.save("sheets/ships", "mine")
  expect write_sheet("new") fails NotOurs { name: "ships" }
  expect io.read_text("sheets/ships") == "mine"
}

test "a link that has taken one of our names is kept" {
  name = each("ships", "ships/A.txt")
  folder: Path = "sheets"
  path = folder.inside(name) else panic("it's a plain name")
  write_sheet("old")
  io.remove_tree(path)
  file_details.make_symlink("elsewhere", path)
  expect write_sheet("new") fails NotOurs { .. }
}

test "a sheet that was edited or removed is written again" {
  write_sheet("old")
  if each(true, false) {
    io.save("sheets/ships/A.txt", "edited")
  } else {
    io.remove_tree("sheets/ships")
  }

  write_sheet("new")
  expect io.read_text("sheets/ships/A.txt") == "new"
}

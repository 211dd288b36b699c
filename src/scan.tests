import system { Disk, FakeDisk, Fs }
import unix { FileControl, FileInfo }

with Fs, Disk, FileInfo, FileControl = FakeDisk.new()

fn reads_in_scan() -> Int {
  before = Disk.read_at_yielding.calls.size
  found = scan(io.Folder.open_to_read("new"), [io.Folder.open_to_read("old")], [])
  expect found.backups[0].files.all(file => file.digest == found.moved.files[0].digest)
  Disk.read_at_yielding.calls.size - before
}

test "a file that a backup's snapshots share by hard links is only read once" {
  Fs.write_file("new/a", "A")
  Fs.write_file("old/a", "A")
  alone = reads_in_scan()
  for n in 0..9 { file_details.make_hard_link("old/a", "old/{n}") }
  expect alone > 0 and reads_in_scan() == alone
}

type Name = a | b | c

test "however files are listed, each is read just once" (first: List<Name>, second: List<Name>) {
  for name in Name.all { Fs.write_file("old/{name}", name.name) }
  folder = io.Folder.open_to_read("old")
  var problems = List<Text>(), found = Map<FileId, List<u8>?>()
  files = list_files(folder, edit problems).files
  for names in [first, second] {
    listed = names.map(name => files[Int(name)])
    read_each(folder, listed, edit found, edit problems, file => file.read_exact(0, 1))
  }

  expect Disk.read_at.calls.size == Set.of(first + second).size
  for name in first + second {
    expect found.get(files[Int(name)].id) == copy name.name.bytes
  }
}

test "folders are listed with the names that they directly hold, of any kind" {
  for path in ["a/x", "a/sub/y", "a-b/x", "a-b/sub", "c/x", "lost+found/z"] {
    Fs.write_file("old/{path}", path)
  }

  file_details.make_symlink("x", "old/c/sub")
  io.make_folders("old/empty")
  file_details.make_folder("old/shut", 0)
  var problems = List<Text>()
  folders = list_files(io.Folder.open_to_read("old"), edit problems).folders
  both = digest_of_names(["x", "sub"])
  expect folders.map(each => each.path) == ["a", "a-b", "a/sub", "c", "empty", "shut"]
  expect folders.map(each => each.digest)
    == [both, both, digest_of_names(["y"]), both, digest_of_names([]), none]
  expect problems == ["old/shut: access is denied"]
}

import file_details
import system { FakeDisk }
import unix

with Fs, Disk, FileInfo, FileControl = FakeDisk.new(), Process = unix.FakeProcess.new()

const saved: List<Paper> = [Paper { name: "hosts/ali.txt", text: "sheet" }]

test "somebody's file is left alone, however much its name is like one that may be removed" {
  save("out", saved)
  name = each("ali.txt", "hosts/bo.txt", "hosts/ali.txt.bak", ".notes", "my Thumbs.db")
  Fs.files["out/{name}"] = copy "mine".bytes
  expect save("out", saved) fails NotOurs { .. }
  expect Fs.files.has("out/{name}")
}

test "somebody's link is left alone" {
  save("out", saved)
  file_details.make_symlink("hosts", "out/today")
  expect save("out", saved) fails NotOurs { name: "today" }
}

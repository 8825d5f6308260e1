import system { FakeDisk }

with Fs, Disk, FileInfo, FileControl = FakeDisk.new()

test "a save through a link replaces its file, which keeps its mode" {
  io.make_folders("pictures")
  io.save("pictures/moon.svg", "old")
  file_details.chmod("pictures/moon.svg", 0o640)
  file_details.make_symlink("pictures/moon.svg", "link.svg")
  save("link.svg", "new")

  expect io.read_text("pictures/moon.svg") == "new"
  expect file_details.metadata("pictures/moon.svg", false) is some(file)
    and file.mode & 0o777 == 0o640
  expect io.list_names("pictures") == ["moon.svg"]
  expect Disk.draft_in_turn.calls.size == 1
}

test "where no turn can be had, the picture is still saved" {
  reason = each(system.FsError.denied, :not_file)
  Disk.draft_in_turn.answer_next(:failed(reason))
  save("moon.svg", "one")
  Disk.draft_in_turn.answer_next(:failed(reason))
  save_with("moon.ppm", add => add("two"))

  expect io.read_text("moon.svg") == "one" and io.read_text("moon.ppm") == "two"
}

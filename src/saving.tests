import system { FakeDisk }
import ./phase { Phase }
import ./report { Report }
import ./strip { Moon, Strip }

with Fs, Disk, FileInfo, FileControl = FakeDisk.new()

test "a save through a link replaces its file, which keeps its mode" {
  io.make_folders("pictures")
  io.save("pictures/moon.svg", "old")
  file_details.chmod("pictures/moon.svg", 0o640)
  file_details.make_symlink("pictures/moon.svg", "link.svg")
  save(:svg("new"), "link.svg")

  expect io.read_text("pictures/moon.svg") == "new"
  expect file_details.metadata("pictures/moon.svg", false) is some(file)
    and file.mode & 0o777 == 0o640
  expect io.list_names("pictures") == ["moon.svg"]
  expect Disk.draft_in_turn.calls.size == 1
}

test "where no turn can be had, the picture is still saved" {
  moon = Moon { label: "", phase: Phase.from_elongation(90) }
  report = Report.strip(Strip { moons: [moon], diameter: 2, earthshine: 1.0 })
  var drawn = List<u8>()
  report.write_ppm(piece => drawn.extend(piece))

  reason = each(system.FsError.denied, :not_file)
  Disk.draft_in_turn.answer_next(:failed(reason))
  save(:svg("one"), "moon.svg")
  Disk.draft_in_turn.answer_next(:failed(reason))
  save(:ppm(report), "moon.ppm")

  expect io.read_text("moon.svg") == "one" and io.read("moon.ppm") == drawn
}

// Helpers for the tests in end_to_end/, which run the real main on a simulated machine. There's a
// file there for each subject.
import server/scenarios { CommandResult, read_file_bytes, run_command }
import ./ppm_reader { Raster }

// The other helpers work inside `scene`, on a disk that starts empty.
pub fn with_tool(scene: fn()) { scenarios.run(main, autostart: false, scene) }

pub fn expect_lines(arguments: Str, lines: Str) {
  expect run_command(arguments) == CommandResult { stdout: "{lines}\n" }
}

pub fn saved_names() -> List<Text> {
  scenarios.main_host().edit_disk(disk => disk.files.keys().map(name => "{name}"))
}

// Returns the message. A wrong command line exits with 2, prints no line and makes no file.
pub fn refusal_of(arguments: Str) -> Text {
  names_before = saved_names()
  result = run_command(arguments)
  expect result.exit_code == 2
  expect result.stdout == ""
  expect saved_names() == names_before
  result.stderr
}

pub fn expect_refusal(arguments: Str, words: Str) { expect refusal_of(arguments).contains(words) }

// Runs a command with `--out name`, and returns the file.
pub fn picture(arguments: Str, name: Str) -> List<u8> {
  expect run_command("{arguments} --out {name}").exit_code == 0
  read_file_bytes(name) else panic("no picture was saved")
}

pub fn raster(arguments: Str) -> Raster { Raster.read(picture(arguments, "moon.ppm")) }

// Each disk's two shapes, in order.
pub fn disks_in(arguments: Str) -> List<Text> {
  picture(arguments, "moons.svg")
    .utf8_lossy()
    .lines()
    .filter(line => line.starts_with("<circle") or line.starts_with("<path"))
    .map(line => "{line}")
}

// Leaves out the characters that a message would show by their codes.
pub fn printable(text: Str) -> Text {
  text.char_list().filter(char => not char.is_unsafe_to_print()).map(char => "{char}").join("")
}

// Helpers for tests that run the whole program on a simulated machine.
import file_details
import system
import server/scenarios {
  CommandResult, main_host, read_file_bytes, remove_file, run_command, write_file,
}
import ./helpers { league_of, noise }
import ./main
import ./real_files/disk_file
import ./real_files/volume { Volume }

// Starting a scene

pub const cups = "1971 Lost Ball Urn  Nell Ivers\n1974 Muddy Sock     Fay Tanaka\nend"

pub fn with_tool(files: [(Str, [u8])] = [], scene: fn()) {
  scenarios.run(main.main, autostart: false, files: files, scene)
}

// Starts with two files, cups.txt and other.txt.
pub fn with_files(scene: fn()) { with_tool([("cups.txt", cups), ("other.txt", "x")], scene) }

// Starts with those, and with the cups stored on five disks in club.
pub fn with_club(scene: fn()) {
  with_files(() => {
    expect run_command("store cups.txt club -p 5")
      == CommandResult { stdout: "Stored 65 bytes on 5 disks.\n" }
    scene()
  })
}

// Commands and what they give

// Every way to use the disks in club.
pub const readers = [
  "check club",
  "fetch club",
  "fetch club out",
  "fetch club other.txt -f",
  "repair club",
]

// Runs a command that has to leave every file as it was.
pub fn run_harmless(command: Str) -> CommandResult {
  before = all_files()
  result = run_command(command)
  expect all_files() == before
  result
}

// What a command gives if it prints this report, and nothing else.
pub fn reported(command: Str, exit_code: Int, report: Str) -> CommandResult {
  if command.starts_with("fetch") {
    CommandResult { exit_code, stderr: report }
  } else {
    CommandResult { exit_code, stdout: report }
  }
}

// The last line of a report, for disks such as "1, 4 and 5".
pub fn unrecoverable(disks: Str) -> Text {
  "Unrecoverable: disks {disks} are lost, and parity can only make up for two.\n"
}

pub fn refusal(message: Str) -> CommandResult {
  CommandResult { exit_code: 2, stderr: "rescue: {message}\n" }
}

// What a command gives if it prints this report, and only then meets an error.
pub fn error_after(command: Str, report: Str, message: Str) -> CommandResult {
  result = reported(command, 2, report)
  CommandResult { ..result, stderr: result.stderr + refusal(message).stderr }
}

pub fn bad_command_line(message: Str) -> CommandResult { refusal("{message} (see --help)") }

pub fn denied(file: Str) -> CommandResult { refusal("\"{file}\": access is denied") }

pub fn place_of_disk(number: Int) -> CommandResult {
  refusal("that file would take the place of disk {number}")
}

// The disks in club

pub fn disk_path(number: Int) -> Text { "club/disk-{number}" }

pub const scribble = "scribble"  // What a damaged disk holds.

pub table Loss | state: Str {
  deleted      | "is missing"
  damaged      | "is damaged"
  emptied      | "is damaged"
  unreadable   | "can't be read"
}

// Returns the line that should report it.
pub fn lose(number: Int, loss: Loss) -> ignorable Text {
  path = disk_path(number)
  match loss {
    :deleted => remove_file(path)
    :damaged => write_file(path, scribble)
    :emptied => write_file(path, "")
    :unreadable => main_host().edit_disk(disk => disk.denied.push(path))
  }

  "Disk {number} {loss.state}.\n"
}

// Gives one of the cups' five disks other blocks, and a checksum to match.
pub fn forge(number: Int) {
  label = Volume(league_of(5), cups).label
  write_file(disk_path(number), disk_file.seal(label, number - 1, noise(label.blocks_size())))
}

// The machine's files

pub fn all_files() -> Map<Text, List<u8>> { main_host().edit_disk(disk => copy disk.files) }

pub fn is_folder(path: Str) -> Bool { main_host().edit_disk(disk => disk.is_folder(path)) }

pub fn copy_file(from: Str, to: Str) {
  write_file(to, read_file_bytes(from) else panic("no such file"))
}

pub fn make_link(target: Str, at: Str) {
  (to, link) = (system.any_path(target), system.any_path(at))
  main_host().run_function(() => file_details.make_symlink(to, link) catch _ { panic("no link") })
}

pub fn mode_of(file: Str) -> Int? {
  path = system.any_path(file)
  main_host().run_function(() => (file_details.metadata(path, false) catch _ { none })?.mode)
}

pub fn set_mode(file: Str, mode: Int) {
  path = system.any_path(file)
  main_host().run_function(() => file_details.chmod(path, mode) catch _ { panic("no mode") })
}

// The drive will fail one call, after this many have passed.
pub fn fail_call_after(passing: Int) {
  main_host().edit_disk(disk => { disk.failing_calls = [passing] })
}

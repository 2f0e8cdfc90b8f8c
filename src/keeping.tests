import server/scenarios { CommandResult, main_host, read_file_bytes, run_command, write_file }
import ./helpers { league_of, noise }
import ./main

const cups = "1971 Lost Ball Urn  Nell Ivers\n1974 Muddy Sock     Fay Tanaka\nend"

fn with_tool(scene: fn()) {
  scenarios.run(main.main, autostart: false, files: [("cups.txt", cups), ("other.txt", "x")], scene)
}

fn all_files() -> Map<Text, List<u8>> { main_host().edit_disk(disk => copy disk.files) }

// Runs a command that has to leave every file as it was.
fn run_harmless(command: Str) -> CommandResult {
  before = all_files()
  result = run_command(command)
  expect all_files() == before
  result
}

fn refusal(message: Str) -> CommandResult {
  CommandResult { exit_code: 2, stderr: "rescue: {message}\n" }
}

test "store writes the disks, and nothing else" with scenarios {
  with_tool(() => {
    write_file("noise", noise(1234))
    var expected = all_files()
    volume = Volume(league_of(7), noise(1234))
    for round in 0..7 { expected["new/club/disk-{round + 1}"] = volume.image(round) }
    expect run_command("store noise new/club")
      == CommandResult { stdout: "Stored 1,234 bytes on 7 disks.\n" }
    expect all_files() == expected
    expect run_command("store other.txt one -p 101").stdout == "Stored 1 byte on 101 disks.\n"
  })
}

test "store refuses a folder that has anything in it" with scenarios {
  with_tool(() => {
    write_file("club/{each("disk-1", "notes.txt", ".hidden")}", "mine")
    expect run_harmless("store cups.txt club") == refusal("\"club\": the folder isn't empty")
  })
}

test "store makes no folder for a bad prime or a missing file" with scenarios {
  with_tool(() => {
    for prime in [-3, 0, 1, 2, 9, 103] {
      expect run_harmless("store cups.txt club -p {prime}")
        == refusal("--prime must be an odd prime up to 101 (see --help)")
    }

    expect run_harmless("store gone club") == refusal("\"gone\": no such file or folder")
    expect not main_host().edit_disk(disk => disk.is_folder("club"))
  })
}

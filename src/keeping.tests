import file_details
import sim
import server/scenarios {
  CommandResult, check_all_or_nothing, check_concurrent, main_host, read_file, read_file_bytes,
  remove_file, run_command, start_command, write_file,
}
import ./helpers { league_of, noise }
import ./scenes {
  Loss, all_files, bad_command_line, copy_file, cups, denied, disk_path, error_after,
  fail_call_after, forge, is_folder, lose, make_link, mode_of, place_of_disk, readers, refusal,
  reported, run_harmless, set_mode, unrecoverable, with_club, with_files,
}

test "store writes the disks, and nothing else" with scenarios {
  with_files(() => {
    write_file("noise", noise(1234))
    var expected = all_files()
    volume = Volume(league_of(7), noise(1234))
    for round in 0..7 { expected["new/club/disk-{round + 1}"] = volume.image(round) }
    expect run_command("store noise new/club")
      == CommandResult { stdout: "Stored 1,234 bytes on 7 disks.\n" }
    expect all_files() == expected
    expect run_command("store other.txt one -p 101").stdout == "Stored 1 byte on 101 disks.\n"
  })
}

test "store refuses a folder that has anything in it" with scenarios {
  with_club(() => {
    write_file("mine/{each("disk-1", "notes.txt", ".hidden")}", "mine")
    for folder in ["mine", "club"] {
      expect run_harmless("store other.txt {folder}")
        == refusal("\"{folder}\": the folder isn't empty")
    }
  })
}

test "store makes no folder for a bad prime or a missing file" with scenarios {
  with_files(() => {
    for prime in [-3, 0, 1, 2, 9, 103] {
      expect run_harmless("store cups.txt club -p {prime}")
        == bad_command_line("--prime must be an odd prime up to 101")
    }

    expect run_harmless("store gone club") == refusal("\"gone\": no such file or folder")
    expect not is_folder("club")
  })
}

type Change =
  | edit_in_place
  | edit_and_grow
  | empty_out
  | hidden_edit
  | chmod
  | swap_for_other
  | remove

// Changes cups.txt, as another program would.
fn Change.make(self) {
  file = io.open_to_write("cups.txt")
  before = file_details.metadata_of(file)
  match self {
    :edit_in_place => file.write_at(0, "A")
    :edit_and_grow => {
      file.write_at(0, "A")
      file.add("Z")
    }
    :empty_out => file.resize(0)
    :hidden_edit => {
      file.write_at(0, "A")
      file_details.set_metadata(file, modified: before.modified)
    }
    :chmod => file_details.chmod("cups.txt", 0o600)
    :swap_for_other => io.rename("other.txt", "cups.txt")
    :remove => io.remove("cups.txt")
  }
}

// What a store comes to if the change is made before this file operation.
fn store_during(change: Change, operation: Int) -> Text {
  write_file("cups.txt", cups)
  write_file("other.txt", "x")
  scenarios.wait(1s)  // An edit within a tick of the last one keeps the file's times.
  folder = "club-{operation}"
  (result, _) = sim.pause_at_file_operation(
    operation,
    1m,
    () => run_command("store cups.txt {folder} -p 3"),
    _ => main_host().run_function(() => change.make() catch _ { panic("no change") }),
  )

  if result.exit_code == 0 {
    stored = run_command("fetch {folder}").stdout
    if stored == cups { return "old" }
    expect stored == read_file("cups.txt")
    return "new"
  }

  expect not is_folder(folder)
  if result == refusal("\"cups.txt\": no such file or folder") { return "missing" }
  expect result == refusal("\"cups.txt\": it has changed since it was read")
  "refused"
}

test "store keeps no reading that a change overlapped" with scenarios {
  change = each(Change.all)
  with_files(() => {
    var outcomes = List.filled_by(12, i => store_during(change, i + 1))
    outcomes.dedup()
    expect outcomes.join(" ") == match change {
      :edit_in_place | :edit_and_grow | :empty_out => "new refused old"
      :hidden_edit | :swap_for_other => "new old"
      :chmod => "old"
      :remove => "missing old"
    }
  })
}

test "check reports the lost disks in order, and ignores other names" with scenarios {
  with_club(() => {
    for name in ["disk-0", "disk-02", "disk-6", "disk-7/x", "disk-102", "Disk-1", "notes"] {
      copy_file(disk_path(2), "club/{name}")
    }

    expect run_harmless("check club") == CommandResult { stdout: "All 5 disks are sound.\n" }
    copy_file(disk_path(2), disk_path(5))
    report = lose(2, :deleted) + "Disk 5 is damaged.\nThe file can be rescued.\n"
    expect run_harmless("check club") == reported("check", 3, report)
  })
}

test "a third loss is unrecoverable" with scenarios {
  command = each(readers)
  with_club(() => {
    report = lose(1, :deleted) + lose(4, :emptied) + lose(5, :deleted)
    expect run_harmless(command) == reported(command, 1, report + unrecoverable("1, 4 and 5"))
  })
}

test "with no sound disk, there's only one line" with scenarios {
  command = each(readers)
  with_files(() => {
    write_file("club/{each("disk-1", "notes")}", "never stored\n")
    expect run_harmless(command)
      == reported(command, 1, "Unrecoverable: no sound disk was found.\n")
  })
}

test "disks from different stores are refused" with scenarios {
  command = each(readers)
  (other, number) = each(("other.txt away -p 5", 4), ("cups.txt away", 4), ("cups.txt away", 7))
  with_club(() => {
    expect run_command("store {other}").exit_code == 0
    copy_file("away/disk-{number}", disk_path(number))
    lose(1, :deleted)
    expect run_harmless(command) == refusal("disks 2 and {number} come from different stores")
  })
}

test "a missing folder stops the command" with scenarios {
  command = each(readers)
  with_club(() => {
    expect run_harmless(command.replace("club", "gone"))
      == refusal("\"gone\": no such file or folder")
  })
}

test "a disk that can't be read stops check and repair" with scenarios {
  (command, number) = (each("check club", "repair club"), each(3, 9))
  with_club(() => {
    lose(1, :deleted)
    lose(number, :unreadable)
    expect run_harmless(command) == denied(disk_path(number))
  })
}

test "fetch does without any two disks, however they're lost" with scenarios {
  first = each(1..5)
  second = each(first + 1..=5)
  (first_loss, second_loss) = (each(Loss.all), each(Loss.all))
  with_club(() => {
    stderr = lose(first, first_loss) + lose(second, second_loss)
    expect run_harmless("fetch club") == CommandResult { stdout: cups, stderr }
    expect run_command("fetch club club/out") == CommandResult { stderr }
    expect read_file("club/out") == cups
    write_file("club/out", "spoiled")
    expect run_command("fetch club club/out -f") == CommandResult { stderr }
    expect read_file("club/out") == cups
  })
}

test "fetch stops with one line if the disks that it can read aren't enough" with scenarios {
  command = each("fetch club", "fetch club out", "fetch club other.txt -f")
  (last, loss) = (each(4, 5), each(Loss.all))
  with_club(() => {
    lose(2, :unreadable)
    for number in 3..=last { lose(number, loss) }
    expected = denied(disk_path(2))
    expect run_harmless(command) == expected

    // Now there's no sound disk at all.
    for number in [1, 5] { lose(number, :emptied) }
    expect run_harmless(command) == expected
  })
}

test "fetch passes over an unreadable name past the end of the set" with scenarios {
  with_club(() => {
    stderr = lose(1, :deleted) + lose(5, :unreadable)
    lose(6, :unreadable)
    expect run_harmless("fetch club") == CommandResult { stdout: cups, stderr }
  })
}

fn doubt(number: Int) -> CommandResult {
  refusal(
    "the sound disks may be from another store, as disk {number} and others past their set "
      + "outnumber them (if not, move disk-{number} and the rest away)"
  )
}

test "one stray disk doesn't stand for a larger set" with scenarios {
  (command, loss) = (each(readers), each(Loss.damaged, Loss.unreadable))
  with_files(() => {
    expect run_command("store cups.txt club").exit_code == 0
    write_file("rota", "the tea rota\n")
    expect run_command("store rota away -p 3").exit_code == 0
    copy_file("away/disk-1", disk_path(1))
    for number in 2..=7 { lose(number, loss) }
    expect run_harmless(command)
      == if loss == :damaged or command.starts_with("fetch") {
        doubt(4)
      } else {
        denied(disk_path(2))
      }
  })
}

test "one sound disk is a match for one extra disk, but not for two" with scenarios {
  command = each(readers)
  with_files(() => {
    expect run_command("store cups.txt club -p 3").exit_code == 0
    write_file("club/notes.txt", "not a disk")
    report = lose(2, :damaged) + lose(3, :damaged)
    lose(4, :damaged)
    expect run_harmless("fetch club") == CommandResult { stdout: cups, stderr: report }
    lose(5, :damaged)
    expect run_harmless(command) == doubt(4)
  })
}

test "a third loss is reported even if the sound disks are outnumbered" with scenarios {
  command = each(readers)
  with_club(() => {
    report = lose(1, :damaged) + lose(2, :damaged) + lose(3, :damaged)
    for number in [6, 7, 101] { lose(number, :damaged) }
    expect run_harmless(command) == reported(command, 1, report + unrecoverable("1, 2 and 3"))
  })
}

test "extra disks are weighed against the sound ones, and other refusals come first"
    with scenarios {
  (lost, extra) = (each(0..=2), each(0..=6))
  with_club(() => {
    for number in 1..=lost { lose(number, :deleted) }
    for i in 0..extra {
      lose(101 - 7 * i, if i % 2 == 0 { :damaged } else { :unreadable })
    }

    result = run_harmless("fetch club")
    if extra > 5 - lost {
      expect result == doubt(101 - 7 * (extra - 1))
    } else {
      expect result.exit_code == 0 and result.stdout == cups
    }

    expect run_harmless("fetch club club/disk-3 -f") == place_of_disk(3)
    forge(3)
    expect run_harmless("fetch club").stderr.ends_with("but don't hold the stored file\n")
  })
}

test "fetch gets past a drive that fails at any one call on a disk" with scenarios {
  with_club(() => {
    var reports = Set<Text>()
    for passing in 0..150 {
      fail_call_after(passing)
      result = run_harmless("fetch club")
      if result.exit_code == 0 {
        expect result.stdout == cups
        reports.add(result.stderr)
      } else {
        expect result.exit_code == 2 and result.stderr.starts_with("rescue: \"club\": ")
      }
    }

    expect reports == Set.of(List.filled_by(5, i => "Disk {i + 1} can't be read.\n") + [""])
  })
}

test "a drive that fails once can't make fetch take a missing disk's place" with scenarios {
  with_club(() => {
    lose(2, :deleted)
    for passing in 0..40 {
      fail_call_after(passing)
      expect run_harmless("fetch club club/disk-2").exit_code == 2
    }
  })
}

test "fetch gives any bytes back, and reports to standard error" with scenarios {
  contents = noise(each(0, 1, 5000))
  with_files(() => {
    write_file("noise", contents)
    expect run_command("store noise club").exit_code == 0
    expected = reported("fetch", 0, lose(2, :deleted) + lose(7, :damaged))

    var files = all_files()
    files["out"] = contents
    expect run_command("fetch club out") == expected
    printing = start_command("fetch club")
    expect printing.wait_for_exit(1m) == 0
    expect printing.stdout_bytes() == contents and printing.stderr() == expected.stderr
    expect all_files() == files
  })
}

test "fetch refuses a file that exists, or a missing disk's name" with scenarios {
  with_club(() => {
    lose(2, :deleted)
    for file in ["other.txt", "club", "club/disk-1"] {
      expect run_harmless("fetch club {file}")
        == refusal("\"{file}\": it already exists (--force replaces a file)")
    }

    for file in ["club/disk-2", "./club/../club/disk-2"] {
      expect run_harmless("fetch club {file}") == place_of_disk(2)
    }

    for file in ["disk-2", "club/disk-22", "club/cups.txt"] {
      expect run_command("fetch club {file}").exit_code == 0
      expect read_file_bytes(file) == cups.bytes
    }
  })
}

type Mode = Int where 0 <= it <= 0o777

// What the ticket gives a new file that's made from files with these modes.
fn expected_mode(sources: [Int], umask: Int) -> Int {
  var mode = 0o666
  for source in sources {
    if (source & 0o040) == 0 { mode &= 0o707 }
    if (source & 0o004) == 0 { mode &= 0o770 }
  }

  mode & ~umask
}

fn set_umask(umask: Int) {
  main_host().edit_disk(disk => { disk.default_umask = umask })
}

test "new disks are only open to those who can read the file" (drawn: Mode) with scenarios {
  (mode, umask, file) = (drawn | 0o400, each(0, 0o022, 0o077), each("cups.txt", "link"))
  with_files(() => {
    set_umask(umask)
    set_mode("cups.txt", mode)
    make_link("cups.txt", "link")
    expect run_command("store {file} club -p 3").exit_code == 0
    for number in 1..=3 {
      expect mode_of(disk_path(number)) == expected_mode([mode], umask)
    }
  })
}

test "rebuilt disks and new copies are only open to those who can read every sound disk" (
  sound: [Mode; 3],
  damaged: Mode,
  extra: Mode,
) with scenarios {
  (modes, umask) = (sound.map(mode => Int(mode) | 0o400), each(0, 0o022))
  with_club(() => {
    set_umask(umask)
    for i, mode in modes { set_mode(disk_path(2 * i + 1), mode) }
    lose(2, :deleted)
    for (number, mode) in [(4, damaged), (6, extra)] {
      lose(number, :damaged)
      set_mode(disk_path(number), mode | 0o400)
    }

    expect run_command("fetch club out").exit_code == 0
    expect run_command("repair club").exit_code == 0
    expected = expected_mode(modes, umask)
    expect mode_of("out") == expected
    expect mode_of(disk_path(2)) == expected and mode_of(disk_path(4)) == expected
  })
}

test "a device's disks have the usual mode" with scenarios {
  with_files(() => {
    write_file("/dev/tape", cups)
    set_mode("/dev/tape", 0o600)
    expect run_command("store /dev/tape club").exit_code == 0
    expect mode_of(disk_path(1)) == 0o644
  })
}

// Every file that anyone but its owner may use, even a hidden one, unless it's only a scribble.
fn exposed_files() -> List<Text> {
  all_files().filter_map((name, contents) => {
    mode = try mode_of(name)
    if (mode & 0o077) == 0 or contents == "scribble".bytes { return none }
    copy name
  })
}

test "a private file is never exposed, even while it's being written" with scenarios {
  command =
    each("store cups.txt new -p 3", "fetch club out", "fetch club cups.txt -f", "repair club")
  with_files(() => {
    remove_file("other.txt")
    set_mode("cups.txt", 0o600)
    expect run_command("store cups.txt club -p 3").exit_code == 0
    var operation = 1
    loop {
      for name in all_files().keys() {
        if name == "out" or name.starts_with("new/") { remove_file(name) }
      }

      lose(2, :damaged)
      set_mode(disk_path(2), 0o666)
      (result, exposed) =
        sim.pause_at_file_operation(operation, 1m, () => run_command(command), _ => exposed_files())
      expect result.exit_code == 0 and exposed_files() == []
      expect (exposed else break) == []
      operation += 1
    }
  })
}

test "a copy is private even if the file that force was to replace has gone" with scenarios {
  with_club(() => {
    set_mode(disk_path(1), 0o600)
    (result, _) = sim.pause_at_file_operation(
      50,
      1m,
      () => run_command("fetch club other.txt -f"),
      _ => remove_file("other.txt"),
    )

    expect result == CommandResult {} and mode_of("other.txt") == 0o600
  })
}

test "force replaces a file of any size, and keeps its permissions" with scenarios {
  (contents, mode) = (noise(each(0, 1, 5000)), each(0o600, 0o755, 0o666, 0o444, 0o200))
  with_files(() => {
    write_file("noise", contents)
    expect run_command("store noise club").exit_code == 0
    set_mode("cups.txt", mode)
    var files = all_files()
    files["cups.txt"] = contents
    expect run_command("fetch club cups.txt --force") == CommandResult {}
    expect all_files() == files and mode_of("cups.txt") == mode
  })
}

test "force changes nothing if there's no file to replace" with scenarios {
  with_club(() => {
    stderr = lose(2, :deleted)
    expect run_harmless("fetch club -f") == CommandResult { stdout: cups, stderr }
    expect run_command("fetch club plain") == CommandResult { stderr }
    expect run_command("fetch -f club forced") == CommandResult { stderr }
    expect read_file("forced") == cups and mode_of("forced") == mode_of("plain")
    for file in ["club/disk-2", "gone/out"] {
      expect run_harmless("fetch club {file} -f") == run_harmless("fetch club {file}")
    }
  })
}

test "only fetch takes force" with scenarios {
  option = each("-f", "--force")
  with_club(() => {
    for command in [
      "store cups.txt new", "check club", "repair club", "watch 1", "play 1", "bulk 1",
    ] {
      result = run_harmless("{command} {option}")
      expect result.exit_code == 2 and result.stdout.is_empty() and result.stderr.contains(option)
    }
  })
}

test "force replaces the file that a link leads to" with scenarios {
  with_club(() => {
    make_link("other.txt", "link")
    expect run_command("fetch club link -f") == CommandResult {}
    expect read_file("other.txt") == cups and mode_of("link") == 0o777
  })
}

test "a file that can't be replaced is refused in one line" with scenarios {
  with_club(() => {
    lose(2, :deleted)
    write_file("locked/out", "mine")
    set_mode("locked", 0o555)
    make_link(disk_path(2), "dangling")
    for (file, message) in [
      ("club", "\"club\": it's a folder"),
      ("locked", "\"locked\": it's a folder"),
      ("locked/out", "\"locked/out\": access is denied"),
      ("dangling", "\"club/disk-2\": no such file or folder"),
      ("/dev/null", "\"/dev/null\": it's a pipe, a socket or a device that can't be used here"),
    ] {
      expect run_harmless("fetch club {file} -f") == refusal(message)
    }
  })
}

test "force never replaces one of the folder's disks" with scenarios {
  state = each("sound", "damaged", "link")
  with_club(() => {
    if state == "damaged" { lose(2, :damaged) }
    if state == "link" {
      lose(2, :deleted)
      make_link("notes", disk_path(2))
      write_file("club/notes", "mine")
    } else {
      make_link(disk_path(2), "link")
      expect run_harmless("fetch club link -f") == place_of_disk(2)
    }

    make_link("club", "alias")
    main_host().edit_disk(disk => { disk.ignores_case = true })
    for file in ["club/disk-2", "./club/../club/disk-2", "alias/disk-2", "club/DISK-2"] {
      expect run_harmless("fetch club {file} -f") == place_of_disk(2)
    }

    lose(2, :unreadable)
    expect run_harmless("fetch club club/disk-2 -f") == denied(disk_path(2))
  })
}

test "force spares another folder's sound disk, but not a file that only has a disk's name"
    with scenarios {
  with_club(() => {
    expect run_command("store other.txt away").exit_code == 0
    for number in [1, 7] {
      expect run_harmless("fetch club away/disk-{number} -f") == place_of_disk(number)
    }

    for file in ["disk-2", "club/disk-6", "club/disk-102"] {
      write_file(file, "spoiled")
      expect run_command("fetch club {file} -f") == CommandResult {}
      expect read_file(file) == cups
    }
  })
}

test "repair makes every disk as it was first written" with scenarios {
  (first, second) = (each(1..=5), each(1..=5))
  loss = each(Loss.deleted, Loss.emptied)
  with_club(() => {
    write_file("club/notes.txt", "not a disk")
    before = all_files()
    (damage, other) = (lose(first, :damaged), lose(second, loss))
    (report, disks) = if first == second {
      (other, "disk {first}")
    } else if first < second {
      (damage + other, "disks {first} and {second}")
    } else {
      (other + damage, "disks {second} and {first}")
    }

    expect run_harmless("check club") == reported("check", 3, "{report}The file can be rescued.\n")
    expect run_command("repair club") == reported("repair", 0, "{report}Rebuilt {disks}.\n")
    expect all_files() == before
    for command in ["check club", "repair club"] {
      expect run_harmless(command) == reported(command, 0, "All 5 disks are sound.\n")
    }
  })
}

test "an empty file is stored, repaired and fetched like any other" with scenarios {
  with_files(() => {
    write_file("empty.txt", "")
    expect run_command("store empty.txt club -p 3").stdout == "Stored 0 bytes on 3 disks.\n"
    report = lose(2, :damaged)
    expect run_command("repair club") == CommandResult { stdout: "{report}Rebuilt disk 2.\n" }
    stderr = lose(1, :damaged) + lose(3, :damaged)
    expect run_harmless("fetch club") == CommandResult { stderr }
  })
}

test "a disk with a forged checksum stops every command, after its report" with scenarios {
  command = each(readers)
  with_club(() => {
    forge(2)
    message = "the disks pass their checksums, but don't hold the stored file"
    expect run_harmless(command) == refusal(message)
    report = lose(4, :deleted)
    expect run_harmless(command) == error_after(command, report, message)
  })
}

test "whatever fails, repair writes a disk whole or not at all" with scenarios {
  with_club(() => {
    lose(2, :damaged)
    check_all_or_nothing("repair club", reads: ["check club", "fetch club"])
  })
}

test "whatever fails, fetch leaves no partial file" with scenarios {
  with_club(() => {
    lose(2, :deleted)
    check_all_or_nothing("fetch club out")
  })
}

test "whatever fails, force leaves the old file or the stored one" with scenarios {
  with_club(() => {
    lose(2, :deleted)
    check_all_or_nothing("fetch club other.txt -f")
  })
}

test "whichever call fails, force harms no disk and says if it didn't finish" with scenarios {
  with_club(() => {
    lose(2, :deleted)
    lose(4, :damaged)
    var outcomes = Set<(Int, Bool)>()
    for passing in 0..200 {
      write_file("other.txt", "spoiled")
      fail_call_after(passing)
      result = run_command("fetch club other.txt -f")
      contents = read_file("other.txt")
      expect contents == cups or contents == "spoiled"
      outcomes.add((result.exit_code, contents == cups))

      fail_call_after(passing)
      expect run_harmless("fetch club club/disk-4 -f").exit_code == 2
    }

    // It's only replaced with an error if the last sync fails.
    expect outcomes == Set.of([(0, true), (2, false), (2, true)])
  })
}

test "a full disk is reported, and nothing is left behind" with scenarios {
  (command, file, has_report) = each(
    ("store cups.txt new", "new/disk-1", false),
    ("fetch club out", "out", true),
    ("fetch club other.txt -f", "other.txt", false),
    ("repair club", "club/disk-2", true),
  )
  with_club(() => {
    report = lose(2, :damaged)
    main_host().edit_disk(disk => { disk.free_bytes = 10 })
    expect run_harmless(command)
      == error_after(command, if has_report { report } else { "" }, "\"{file}\": the disk is full")
  })
}

test "two stores at once can't mix their disks" with scenarios {
  with_files(() => check_concurrent("store cups.txt club -p 3", "store other.txt club -p 5"))
}

test "two forced fetches at once leave one whole file" with scenarios {
  with_club(() => {
    expect run_command("store other.txt away -p 3").exit_code == 0
    write_file("out", "spoiled")
    check_concurrent("fetch club out -f", "fetch away out -f")
  })
}

test "a command beside a repair acts as if it ran before or after" with scenarios {
  command = each(readers)
  with_club(() => {
    lose(2, :damaged)
    lose(4, :deleted)
    check_concurrent("repair club", command)
  })
}

test "a drive that has no locks can still be used" with scenarios {
  with_files(() => {
    main_host().edit_disk(disk => { disk.has_flock = false })
    expect run_command("store cups.txt club").exit_code == 0
    lose(2, :deleted)
    expect run_command("repair club").exit_code == 0
    expect run_command("fetch club") == CommandResult { stdout: cups }
  })
}

test "a store that fails halfway leaves only sound disks, and says so" with scenarios {
  passing = each(0..25)
  with_files(() => {
    main_host().edit_disk(disk => { disk.failing_changes = [passing] })
    result = run_command("store cups.txt club -p 3")
    expect result.exit_code == if result.stderr.is_empty() { 0 } else { 2 }
    for round in 0..3 {
      image = read_file_bytes(disk_path(round + 1))
      expect image == Volume(league_of(3), cups).image(round)
        or (image is none and result.exit_code == 2)
    }
  })
}

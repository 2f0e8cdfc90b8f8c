// The four commands on ordinary folders, with disks that are sound or lost.
import server/scenarios { CommandResult, read_file, run_command, start_command, write_file }
import ../helpers { league_of, noise }
import ../scenes {
  Loss, all_files, bad_command_line, copy_file, cups, denied, disk_path, is_folder, lose, readers,
  refusal, reported, run_harmless, unrecoverable, with_club, with_files,
}

// Storing

test "store writes the disks, and nothing else" with scenarios {
  with_files(() => {
    write_file("noise", noise(1234))
    var expected = all_files()
    volume = Volume(league_of(7), noise(1234))
    for round in 0..7 { expected["new/club/disk-{round + 1}"] = volume.image(round) }
    expect run_command("store noise new/club")
      == CommandResult { stdout: "Stored 1,234 bytes on 7 disks.\n" }
    expect all_files() == expected
    expect run_command("store other.txt one -p 101").stdout == "Stored 1 byte on 101 disks.\n"
  })
}

test "store refuses a folder that has anything in it" with scenarios {
  with_club(() => {
    write_file("mine/{each("disk-1", "notes.txt", ".hidden")}", "mine")
    for folder in ["mine", "club"] {
      expect run_harmless("store other.txt {folder}")
        == refusal("\"{folder}\": the folder isn't empty")
    }
  })
}

test "store makes no folder for a bad prime or a missing file" with scenarios {
  with_files(() => {
    for prime in [-3, 0, 1, 2, 9, 103] {
      expect run_harmless("store cups.txt club -p {prime}")
        == bad_command_line("--prime must be an odd prime up to 101")
    }

    expect run_harmless("store gone club") == refusal("\"gone\": no such file or folder")
    expect not is_folder("club")
  })
}

test "an empty file is stored, repaired and fetched like any other" with scenarios {
  with_files(() => {
    write_file("empty.txt", "")
    expect run_command("store empty.txt club -p 3").stdout == "Stored 0 bytes on 3 disks.\n"
    report = lose(2, :damaged)
    expect run_command("repair club") == CommandResult { stdout: "{report}Rebuilt disk 2.\n" }
    stderr = lose(1, :damaged) + lose(3, :damaged)
    expect run_harmless("fetch club") == CommandResult { stderr }
  })
}

// Rescuing lost disks

test "check reports the lost disks in order, and ignores other names" with scenarios {
  with_club(() => {
    for name in ["disk-0", "disk-02", "disk-6", "disk-7/x", "disk-102", "Disk-1", "notes"] {
      copy_file(disk_path(2), "club/{name}")
    }

    expect run_harmless("check club") == CommandResult { stdout: "All 5 disks are sound.\n" }
    copy_file(disk_path(2), disk_path(5))
    report = lose(2, :deleted) + "Disk 5 is damaged.\nThe file can be rescued.\n"
    expect run_harmless("check club") == reported("check", 3, report)
  })
}

test "fetch gives any bytes back, and reports to standard error" with scenarios {
  contents = noise(each(0, 1, 5000))
  with_files(() => {
    write_file("noise", contents)
    expect run_command("store noise club").exit_code == 0
    expected = reported("fetch", 0, lose(2, :deleted) + lose(7, :damaged))

    var files = all_files()
    files["out"] = contents
    expect run_command("fetch club out") == expected
    printing = start_command("fetch club")
    expect printing.wait_for_exit(1m) == 0
    expect printing.stdout_bytes() == contents and printing.stderr() == expected.stderr
    expect all_files() == files
  })
}

test "fetch does without any two disks, however they're lost" with scenarios {
  first = each(1..5)
  second = each(first + 1..=5)
  (first_loss, second_loss) = (each(Loss.all), each(Loss.all))
  with_club(() => {
    stderr = lose(first, first_loss) + lose(second, second_loss)
    expect run_harmless("fetch club") == CommandResult { stdout: cups, stderr }
    expect run_command("fetch club club/out") == CommandResult { stderr }
    expect read_file("club/out") == cups
    write_file("club/out", "spoiled")
    expect run_command("fetch club club/out -f") == CommandResult { stderr }
    expect read_file("club/out") == cups
  })
}

test "repair makes every disk as it was first written" with scenarios {
  (first, second) = (each(1..=5), each(1..=5))
  loss = each(Loss.deleted, Loss.emptied)
  with_club(() => {
    write_file("club/notes.txt", "not a disk")
    before = all_files()
    (damage, other) = (lose(first, :damaged), lose(second, loss))
    (report, disks) = if first == second {
      (other, "disk {first}")
    } else if first < second {
      (damage + other, "disks {first} and {second}")
    } else {
      (other + damage, "disks {second} and {first}")
    }

    expect run_harmless("check club") == reported("check", 3, "{report}The file can be rescued.\n")
    expect run_command("repair club") == reported("repair", 0, "{report}Rebuilt {disks}.\n")
    expect all_files() == before
    for command in ["check club", "repair club"] {
      expect run_harmless(command) == reported(command, 0, "All 5 disks are sound.\n")
    }
  })
}

// Too little to rescue

test "a third loss is unrecoverable" with scenarios {
  command = each(readers)
  with_club(() => {
    report = lose(1, :deleted) + lose(4, :emptied) + lose(5, :deleted)
    expect run_harmless(command) == reported(command, 1, report + unrecoverable("1, 4 and 5"))
  })
}

test "with no sound disk, there's only one line" with scenarios {
  command = each(readers)
  with_files(() => {
    write_file("club/{each("disk-1", "notes")}", "never stored\n")
    expect run_harmless(command)
      == reported(command, 1, "Unrecoverable: no sound disk was found.\n")
  })
}

test "a missing folder stops the command" with scenarios {
  command = each(readers)
  with_club(() => {
    expect run_harmless(command.replace("club", "gone"))
      == refusal("\"gone\": no such file or folder")
  })
}

// Disks that can't be read

test "a disk that can't be read stops check and repair" with scenarios {
  (command, number) = (each("check club", "repair club"), each(3, 9))
  with_club(() => {
    lose(1, :deleted)
    lose(number, :unreadable)
    expect run_harmless(command) == denied(disk_path(number))
  })
}

test "fetch stops with one line if the disks that it can read aren't enough" with scenarios {
  command = each("fetch club", "fetch club out", "fetch club other.txt -f")
  (last, loss) = (each(4, 5), each(Loss.all))
  with_club(() => {
    lose(2, :unreadable)
    for number in 3..=last { lose(number, loss) }
    expected = denied(disk_path(2))
    expect run_harmless(command) == expected

    // Now there's no sound disk at all.
    for number in [1, 5] { lose(number, :emptied) }
    expect run_harmless(command) == expected
  })
}

test "fetch passes over an unreadable name past the end of the set" with scenarios {
  with_club(() => {
    stderr = lose(1, :deleted) + lose(5, :unreadable)
    lose(6, :unreadable)
    expect run_harmless("fetch club") == CommandResult { stdout: cups, stderr }
  })
}

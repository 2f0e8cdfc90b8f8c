// Disks that pass their checksums, but may not hold the user's file.
import server/scenarios { CommandResult, run_command, write_file }
import ../scenes {
  Loss, copy_file, cups, denied, disk_path, error_after, forge, lose, place_of_disk, readers,
  refusal, reported, run_harmless, unrecoverable, with_club, with_files,
}

fn doubt(number: Int) -> CommandResult {
  refusal(
    "the sound disks may be from another store, as disk {number} and others past their set "
      + "outnumber them (if not, move disk-{number} and the rest away)"
  )
}

test "disks from different stores are refused" with scenarios {
  command = each(readers)
  (other, number) = each(("other.txt away -p 5", 4), ("cups.txt away", 4), ("cups.txt away", 7))
  with_club(() => {
    expect run_command("store {other}").exit_code == 0
    copy_file("away/disk-{number}", disk_path(number))
    lose(1, :deleted)
    expect run_harmless(command) == refusal("disks 2 and {number} come from different stores")
  })
}

test "one stray disk doesn't stand for a larger set" with scenarios {
  (command, loss) = (each(readers), each(Loss.damaged, Loss.unreadable))
  with_files(() => {
    expect run_command("store cups.txt club").exit_code == 0
    write_file("rota", "the tea rota\n")
    expect run_command("store rota away -p 3").exit_code == 0
    copy_file("away/disk-1", disk_path(1))
    for number in 2..=7 { lose(number, loss) }
    expect run_harmless(command)
      == if loss == :damaged or command.starts_with("fetch") {
        doubt(4)
      } else {
        denied(disk_path(2))
      }
  })
}

test "one sound disk is a match for one extra disk, but not for two" with scenarios {
  command = each(readers)
  with_files(() => {
    expect run_command("store cups.txt club -p 3").exit_code == 0
    write_file("club/notes.txt", "not a disk")
    report = lose(2, :damaged) + lose(3, :damaged)
    lose(4, :damaged)
    expect run_harmless("fetch club") == CommandResult { stdout: cups, stderr: report }
    lose(5, :damaged)
    expect run_harmless(command) == doubt(4)
  })
}

test "extra disks are weighed against the sound ones, and other refusals come first"
    with scenarios {
  (lost, extra) = (each(0..=2), each(0..=6))
  with_club(() => {
    for number in 1..=lost { lose(number, :deleted) }
    for i in 0..extra {
      lose(101 - 7 * i, if i % 2 == 0 { :damaged } else { :unreadable })
    }

    result = run_harmless("fetch club")
    if extra > 5 - lost {
      expect result == doubt(101 - 7 * (extra - 1))
    } else {
      expect result.exit_code == 0 and result.stdout == cups
    }

    expect run_harmless("fetch club club/disk-3 -f") == place_of_disk(3)
    forge(3)
    expect run_harmless("fetch club").stderr.ends_with("but don't hold the stored file\n")
  })
}

test "a third loss is reported even if the sound disks are outnumbered" with scenarios {
  command = each(readers)
  with_club(() => {
    report = lose(1, :damaged) + lose(2, :damaged) + lose(3, :damaged)
    for number in [6, 7, 101] { lose(number, :damaged) }
    expect run_harmless(command) == reported(command, 1, report + unrecoverable("1, 2 and 3"))
  })
}

test "a disk with a forged checksum stops every command, after its report" with scenarios {
  command = each(readers)
  with_club(() => {
    forge(2)
    message = "the disks pass their checksums, but don't hold the stored file"
    expect run_harmless(command) == refusal(message)
    report = lose(4, :deleted)
    expect run_harmless(command) == error_after(command, report, message)
  })
}

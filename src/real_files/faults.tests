// Drives that fail, commands that are stopped, and commands that run at once.
import server/scenarios {
  CommandResult, check_all_or_nothing, check_concurrent, main_host, read_file, read_file_bytes,
  run_command, write_file,
}
import ../helpers { league_of }
import ../scenes {
  cups, disk_path, error_after, fail_call_after, lose, readers, run_harmless, with_club, with_files,
}
import ./volume { Volume }

// Failing drives and stopped commands

test "a store that fails halfway leaves only sound disks, and says so" with scenarios {
  passing = each(0..25)
  with_files(() => {
    main_host().edit_disk(disk => { disk.failing_changes = [passing] })
    result = run_command("store cups.txt club -p 3")
    expect result.exit_code == if result.stderr.is_empty() { 0 } else { 2 }
    for round in 0..3 {
      image = read_file_bytes(disk_path(round + 1))
      expect image == Volume(league_of(3), cups).image(round)
        or (image is none and result.exit_code == 2)
    }
  })
}

test "fetch gets past a drive that fails at any one call on a disk" with scenarios {
  with_club(() => {
    var reports = Set<Text>()
    for passing in 0..150 {
      fail_call_after(passing)
      result = run_harmless("fetch club")
      if result.exit_code == 0 {
        expect result.stdout == cups
        reports.add(result.stderr)
      } else {
        expect result.exit_code == 2 and result.stderr.starts_with("rescue: \"club\": ")
      }
    }

    expect reports == Set.of(List.filled_by(5, i => "Disk {i + 1} can't be read.\n") + [""])
  })
}

test "a drive that fails once can't make fetch take a missing disk's place" with scenarios {
  with_club(() => {
    lose(2, :deleted)
    for passing in 0..40 {
      fail_call_after(passing)
      expect run_harmless("fetch club club/disk-2").exit_code == 2
    }
  })
}

test "whatever fails, fetch leaves no partial file" with scenarios {
  with_club(() => {
    lose(2, :deleted)
    check_all_or_nothing("fetch club out")
  })
}

test "whatever fails, force leaves the old file or the stored one" with scenarios {
  with_club(() => {
    lose(2, :deleted)
    check_all_or_nothing("fetch club other.txt -f")
  })
}

test "whichever call fails, force harms no disk and says if it didn't finish" with scenarios {
  with_club(() => {
    lose(2, :deleted)
    lose(4, :damaged)
    var outcomes = Set<(Int, Bool)>()
    for passing in 0..200 {
      write_file("other.txt", "spoiled")
      fail_call_after(passing)
      result = run_command("fetch club other.txt -f")
      contents = read_file("other.txt")
      expect contents == cups or contents == "spoiled"
      outcomes.add((result.exit_code, contents == cups))

      fail_call_after(passing)
      expect run_harmless("fetch club club/disk-4 -f").exit_code == 2
    }

    // It's only replaced with an error if the last sync fails.
    expect outcomes == Set.of([(0, true), (2, false), (2, true)])
  })
}

test "whatever fails, repair writes a disk whole or not at all" with scenarios {
  with_club(() => {
    lose(2, :damaged)
    check_all_or_nothing("repair club", reads: ["check club", "fetch club"])
  })
}

test "a full disk is reported, and nothing is left behind" with scenarios {
  (command, file, has_report) = each(
    ("store cups.txt new", "new/disk-1", false),
    ("fetch club out", "out", true),
    ("fetch club other.txt -f", "other.txt", false),
    ("repair club", "club/disk-2", true),
  )
  with_club(() => {
    report = lose(2, :damaged)
    main_host().edit_disk(disk => { disk.free_bytes = 10 })
    expect run_harmless(command)
      == error_after(command, if has_report { report } else { "" }, "\"{file}\": the disk is full")
  })
}

// Commands at once

test "two stores at once can't mix their disks" with scenarios {
  with_files(() => check_concurrent("store cups.txt club -p 3", "store other.txt club -p 5"))
}

test "two forced fetches at once leave one whole file" with scenarios {
  with_club(() => {
    expect run_command("store other.txt away -p 3").exit_code == 0
    write_file("out", "spoiled")
    check_concurrent("fetch club out -f", "fetch away out -f")
  })
}

test "a command beside a repair acts as if it ran before or after" with scenarios {
  command = each(readers)
  with_club(() => {
    lose(2, :damaged)
    lose(4, :deleted)
    check_concurrent("repair club", command)
  })
}

test "a drive that has no locks can still be used" with scenarios {
  with_files(() => {
    main_host().edit_disk(disk => { disk.has_flock = false })
    expect run_command("store cups.txt club").exit_code == 0
    lose(2, :deleted)
    expect run_command("repair club").exit_code == 0
    expect run_command("fetch club") == CommandResult { stdout: cups }
  })
}

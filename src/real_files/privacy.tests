// The modes of new disks and copies.
import sim
import server/scenarios { CommandResult, main_host, remove_file, run_command, write_file }
import ../scenes {
  all_files, cups, disk_path, lose, make_link, mode_of, scribble, set_mode, with_club, with_files,
}
import ./disk_file

type AnyMode = Int where 0 <= it <= 0o777

// The mode that README.md promises for a file that's made from files with these modes. It shares no
// code with `mode_for`, so that one slip can't fool both.
fn expected_mode(sources: [Int], umask: Int) -> Int {
  var mode = 0o666
  for source in sources {
    if (source & 0o040) == 0 { mode &= 0o707 }
    if (source & 0o004) == 0 { mode &= 0o770 }
  }

  mode & ~umask
}

fn set_umask(umask: Int) {
  main_host().edit_disk(disk => { disk.default_umask = umask })
}

// Every file that anyone but its owner may use, even a hidden one, unless it's only a scribble.
fn exposed_files() -> List<Text> {
  all_files().filter_map((name, contents) => {
    mode = try mode_of(name)
    if (mode & 0o077) == 0 or contents == scribble.bytes { return none }
    copy name
  })
}

test "new disks are only open to those who can read the file" (drawn: AnyMode) with scenarios {
  (mode, umask, file) = (drawn | 0o400, each(0, 0o022, 0o077), each("cups.txt", "link"))
  with_files(() => {
    set_umask(umask)
    set_mode("cups.txt", mode)
    make_link("cups.txt", "link")
    expect run_command("store {file} club -p 3").exit_code == 0
    for number in 1..=3 {
      expect mode_of(disk_path(number)) == expected_mode([mode], umask)
    }
  })
}

test "rebuilt disks and new copies are only open to those who can read every sound disk" (
  sound: [AnyMode; 3],
  damaged: AnyMode,
  extra: AnyMode,
) with scenarios {
  (modes, umask) = (sound.map(mode => Int(mode) | 0o400), each(0, 0o022))
  with_club(() => {
    set_umask(umask)
    for i, mode in modes { set_mode(disk_path(2 * i + 1), mode) }
    lose(2, :deleted)
    for (number, mode) in [(4, damaged), (6, extra)] {
      lose(number, :damaged)
      set_mode(disk_path(number), mode | 0o400)
    }

    expect run_command("fetch club out").exit_code == 0
    expect run_command("repair club").exit_code == 0
    expected = expected_mode(modes, umask)
    expect mode_of("out") == expected
    expect mode_of(disk_path(2)) == expected and mode_of(disk_path(4)) == expected
  })
}

test "a device's disks have the usual mode" with scenarios {
  with_files(() => {
    write_file("/dev/tape", cups)
    set_mode("/dev/tape", 0o600)
    expect run_command("store /dev/tape club").exit_code == 0
    expect mode_of(disk_path(1)) == 0o644
  })
}

test "a private file is never exposed, even while it's being written" with scenarios {
  command =
    each("store cups.txt new -p 3", "fetch club out", "fetch club cups.txt -f", "repair club")
  with_files(() => {
    remove_file("other.txt")
    set_mode("cups.txt", 0o600)
    expect run_command("store cups.txt club -p 3").exit_code == 0
    var operation = 1
    loop {
      for name in all_files().keys() {
        if name == "out" or name.starts_with("new/") { remove_file(name) }
      }

      lose(2, :damaged)
      set_mode(disk_path(2), 0o666)
      (result, exposed) =
        sim.pause_at_file_operation(operation, 1m, () => run_command(command), _ => exposed_files())
      expect result.exit_code == 0 and exposed_files() == []
      expect (exposed else break) == []
      operation += 1
    }
  })
}

test "a copy is private even if the file that force was to replace has gone" with scenarios {
  // `fetch` finds the file in its first few operations, and then tries each name that a disk could
  // have. So halfway through those it has chosen to replace the file, but hasn't begun to.
  among_the_disks = disk_file.max_disks / 2
  with_club(() => {
    set_mode(disk_path(1), 0o600)
    (result, _) = sim.pause_at_file_operation(
      among_the_disks,
      1m,
      () => run_command("fetch club other.txt -f"),
      _ => remove_file("other.txt"),
    )

    expect result == CommandResult {} and mode_of("other.txt") == 0o600
  })
}

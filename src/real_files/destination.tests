// Which files `fetch` replaces, and which it won't write.
import server/scenarios {
  CommandResult, main_host, read_file, read_file_bytes, run_command, write_file,
}
import ../helpers { noise }
import ../scenes {
  all_files, cups, denied, disk_path, lose, make_link, mode_of, place_of_disk, refusal,
  run_harmless, set_mode, with_club, with_files,
}

// Replacing a file

test "force replaces a file of any size, and keeps its permissions" with scenarios {
  (contents, mode) = (noise(each(0, 1, 5000)), each(0o600, 0o755, 0o666, 0o444, 0o200))
  with_files(() => {
    write_file("noise", contents)
    expect run_command("store noise club").exit_code == 0
    set_mode("cups.txt", mode)
    var files = all_files()
    files["cups.txt"] = contents
    expect run_command("fetch club cups.txt --force") == CommandResult {}
    expect all_files() == files and mode_of("cups.txt") == mode
  })
}

test "force replaces the file that a link leads to" with scenarios {
  with_club(() => {
    make_link("other.txt", "link")
    expect run_command("fetch club link -f") == CommandResult {}
    expect read_file("other.txt") == cups and mode_of("link") == 0o777
  })
}

test "force changes nothing if there's no file to replace" with scenarios {
  with_club(() => {
    stderr = lose(2, :deleted)
    expect run_harmless("fetch club -f") == CommandResult { stdout: cups, stderr }
    expect run_command("fetch club plain") == CommandResult { stderr }
    expect run_command("fetch -f club forced") == CommandResult { stderr }
    expect read_file("forced") == cups and mode_of("forced") == mode_of("plain")
    for file in ["club/disk-2", "gone/out"] {
      expect run_harmless("fetch club {file} -f") == run_harmless("fetch club {file}")
    }
  })
}

test "only fetch takes force" with scenarios {
  option = each("-f", "--force")
  with_club(() => {
    for command in [
      "store cups.txt new", "check club", "repair club", "watch 1", "play 1", "bulk 1",
    ] {
      result = run_harmless("{command} {option}")
      expect result.exit_code == 2 and result.stdout.is_empty() and result.stderr.contains(option)
    }
  })
}

// Refusing a file

test "fetch refuses a file that exists, or a missing disk's name" with scenarios {
  with_club(() => {
    lose(2, :deleted)
    for file in ["other.txt", "club", "club/disk-1"] {
      expect run_harmless("fetch club {file}")
        == refusal("\"{file}\": it already exists (--force replaces a file)")
    }

    for file in ["club/disk-2", "./club/../club/disk-2"] {
      expect run_harmless("fetch club {file}") == place_of_disk(2)
    }

    for file in ["disk-2", "club/disk-22", "club/cups.txt"] {
      expect run_command("fetch club {file}").exit_code == 0
      expect read_file_bytes(file) == cups.bytes
    }
  })
}

test "a file that can't be replaced is refused in one line" with scenarios {
  with_club(() => {
    lose(2, :deleted)
    write_file("locked/out", "mine")
    set_mode("locked", 0o555)
    make_link(disk_path(2), "dangling")
    for (file, message) in [
      ("club", "\"club\": it's a folder"),
      ("locked", "\"locked\": it's a folder"),
      ("locked/out", "\"locked/out\": access is denied"),
      ("dangling", "\"club/disk-2\": no such file or folder"),
      ("/dev/null", "\"/dev/null\": it's a pipe, a socket or a device that can't be used here"),
    ] {
      expect run_harmless("fetch club {file} -f") == refusal(message)
    }
  })
}

test "force never replaces one of the folder's disks" with scenarios {
  state = each("sound", "damaged", "link")
  with_club(() => {
    if state == "damaged" { lose(2, :damaged) }
    if state == "link" {
      lose(2, :deleted)
      make_link("notes", disk_path(2))
      write_file("club/notes", "mine")
    } else {
      make_link(disk_path(2), "link")
      expect run_harmless("fetch club link -f") == place_of_disk(2)
    }

    make_link("club", "alias")
    main_host().edit_disk(disk => { disk.ignores_case = true })
    for file in ["club/disk-2", "./club/../club/disk-2", "alias/disk-2", "club/DISK-2"] {
      expect run_harmless("fetch club {file} -f") == place_of_disk(2)
    }

    lose(2, :unreadable)
    expect run_harmless("fetch club club/disk-2 -f") == denied(disk_path(2))
  })
}

test "force spares another folder's sound disk, but not a file that only has a disk's name"
    with scenarios {
  with_club(() => {
    expect run_command("store other.txt away").exit_code == 0
    for number in [1, 7] {
      expect run_harmless("fetch club away/disk-{number} -f") == place_of_disk(number)
    }

    for file in ["disk-2", "club/disk-6", "club/disk-102"] {
      write_file(file, "spoiled")
      expect run_command("fetch club {file} -f") == CommandResult {}
      expect read_file(file) == cups
    }
  })
}

import server/scenarios { run_command, start_command }
import ./scenes { bad_command_line, with_tool }

test "bulk rescues two disks" with scenarios {
  with_tool(() => {
    result = run_command("bulk 5 2 -m 1")
    expect result.exit_code == 0
    [wrote, smashed, rebuilt, verified] = result.stdout.lines() else panic("expected four lines")
    expect wrote.starts_with("Wrote 1 MB of trophy records to 7 disks in ")
    expect smashed == "Smashed disks 2 and 5."
    expect rebuilt.starts_with("Rebuilt 6 blocks of 66,667 bytes in ")
    expect verified == "All 1,000,000 bytes are as written, and parity agrees with a fresh count."
  })
}

test "bulk counts the blocks that were really lost" with scenarios {
  with_tool(() => {
    result = run_command("bulk 11 -p 11 -m 1")
    expect result.stdout.contains("\nSmashed disk 11.\nRebuilt 5 blocks of 22,223 bytes in ")
  })
}

test "bulk reports a third loss" with scenarios {
  with_tool(() => {
    result = run_command("bulk 1 2 7 -m 1")
    expect result.exit_code == 1
    expect result.stdout.lines().last()
      == "Unrecoverable: disks 1, 2 and 7 are lost, and parity can only make up for two."
  })
}

test "bulk refuses a bad command line" with scenarios {
  with_tool(() => {
    expect run_command("bulk") == bad_command_line("name at least one disk")
    expect run_command("bulk 2 2") == bad_command_line("disk 2 can only be smashed once")
    for disk in ["0", "8", "two", "-1", "99999999999999999999"] {
      expect run_command("bulk 1 {disk}") == bad_command_line("the disks are numbered from 1 to 7")
    }

    for prime in [-3, 0, 1, 2, 9, 65_537] {
      expect run_command("bulk 1 -p {prime}")
        == bad_command_line("--prime must be an odd prime below 65,536")
    }
  })
}

test "watch shows the records going and coming back" with scenarios {
  with_tool(() => {
    result = run_command("watch 2 4 -p 5")
    expect result.exit_code == 0
    (before, some(rest)) =
      result.stdout.cut_text("CRUNCH! You smash disks 2 and 4.") else panic("no smash")
    (during, some(after)) = rest.cut_text("RESCUED!") else panic("no rescue")
    expect before.contains("A-C 1972 ") and after.contains("A-C 1972 ")
    expect during.contains("A-C ░░░░░") and not after.contains("░")
    expect after.contains("All 192 bytes are as written")
  })
}

test "watch follows one arm of the zigzag, and then the other" with scenarios {
  with_tool(() => {
    steps = """
        Y   A   Z   Y  The Dingoes restore D-Y, on disk 4.
         ░ ░ ░ · · /   C-D ⊕ B-D ⊕ A-D
          B   C   D    = parity 3139373720547772…

        Y   A   Z   Y  The Cobras restore A-C, on disk 2.
         ░ ░ \\ · · /   C-D ⊕ C-Y ⊕ B-C
          B   C   D    = 1972 Lost Ball Urn  Hal Brandt

        Y   A   Z   Y  The Alpacas restore A-B, on disk 4.
         ░ / \\ · · /   A-Y ⊕ A-C ⊕ A-D
          B   C   D    = 1974 Muddy Sock     Fay Tanaka

        Y   A   Z   Y  The Badgers restore B-Y, on disk 2.
         \\ / \\ · · /   B-D ⊕ A-B ⊕ B-C
          B   C   D    = parity 31393731205c757e…
      """
    expect run_command("watch 4 2 -p 5").stdout.contains("\n\n{steps}\n\nRESCUED!\n")
  })
}

test "one disk, picked at the prompt, is rescued without a zigzag" with scenarios {
  with_tool(() => {
    result = run_command("watch -p 3", input: "4\n2,2\n\n3\n")
    rescue = """
      A team that lacks only one block can restore it, as the XOR of its others.

      The Alpacas restore A-B, on disk 3.
      A-Y
      = 1971 Lost Ball Urn  Nell Ivers
      """
    expect result.exit_code == 0 and result.stdout.contains("\n\n{rescue}\n\nRESCUED!\n")
    expect result.stdout.count("\n\nWhich two disks will you smash (1 to 3)? \n\n") == 4
  })
}

test "the smallest story, in full" with scenarios {
  with_tool(() => {
    expect run_command("watch 1 3 -p 3").stdout.trim_end() == """
      ROUND ROBIN DISK RESCUE

        Alpacas, Badgers,
        and their guests, the Yetis and the Zebras

      Each round is a disk, and each match is a block that holds one trophy record.
      Guests' matches hold no records. Where a team meets the Yetis, it keeps its
      parity, which is the XOR of its records. Where it meets the Zebras, it keeps
      nothing.

                ┌─────┐
        disk 1  │ A-Y │ B-Z
        disk 2  │ B-Y │ A-Z
        disk 3  │ A-B │ Y-Z
                └─────┘

        A-B 1971 Lost Ball Urn  Nell Ivers

      CRUNCH! You smash disks 1 and 3.

                ┌─────┐
        disk 1  │░A-Y░│ B-Z  smashed
        disk 2  │ B-Y │ A-Z
        disk 3  │░A-B░│ Y-Z  smashed
                └─────┘

        A-B ░░░░░░░░░░░░░░░░░░░░░░░░░░░░░░░

      A team that lacks only one block can restore it, as the XOR of its others.

      These two rounds form one cycle through every team.

        Y   B   Y  Strokes down are matches on disk 1,
         ░ ░ · ·   and strokes up are on disk 3.
          A   Z    ░ is a lost block, and · never held one.

        Y   B   Y  The Badgers restore A-B, on disk 3.
         ░ / · ·   B-Y
          A   Z    = 1971 Lost Ball Urn  Nell Ivers

        Y   B   Y  The Alpacas restore A-Y, on disk 1.
         \\ / · ·   A-B
          A   Z    = parity 31393731204c6f73…

      RESCUED!

        A-B 1971 Lost Ball Urn  Nell Ivers

      All 32 bytes are as written, and parity agrees with a fresh count.
      """
  })
}

test "only a terminal gets pauses and colors" with scenarios {
  has_terminal = each(true, false)
  with_tool(() => {
    began = Clock.monotonic()
    show = start_command("watch 1 3 -p 3 --pause 1m", has_terminal: has_terminal)
    expect show.wait_for_exit(1h) == 0
    expect show.stdout().contains("\u{1b}[") == has_terminal

    // There are three pauses before the rescue, one before each step, and one before the verdict.
    expect (Clock.monotonic() - began).seconds() / 60 == if has_terminal { 6 } else { 0 }
  })
}

test "watch reports a third loss" with scenarios {
  with_tool(() => {
    result = run_command("watch 3 1 2")
    expect result.exit_code == 1
    expect result.stdout.contains("Unrecoverable: disks 1, 2 and 3 are lost")
    expect not result.stdout.contains("RESCUED")
  })
}

test "a long list of lost disks takes two lines in a story, and one in bulk" with scenarios {
  with_tool(() => {
    result = run_command("watch 1 2 3 4 5 -p 5")
    ending = """
      CRUNCH! You smash disks 1, 2, 3, 4 and 5.

                ┌───────────┐
        disk 1  │░A-Y░│░C-D░│ B-Z  smashed
        disk 2  │░B-Y░│░A-C░│ D-Z  smashed
        disk 3  │░C-Y░│░B-D░│ A-Z  smashed
        disk 4  │░D-Y░│░A-B░│ C-Z  smashed
        disk 5  │░A-D░│░B-C░│ Y-Z  smashed
                └───────────┘

        C-D ░░░░░░░░░░░░░░░░░░░░░░░░░░░░░░░  A-B ░░░░░░░░░░░░░░░░░░░░░░░░░░░░░░░
        A-C ░░░░░░░░░░░░░░░░░░░░░░░░░░░░░░░  A-D ░░░░░░░░░░░░░░░░░░░░░░░░░░░░░░░
        B-D ░░░░░░░░░░░░░░░░░░░░░░░░░░░░░░░  B-C ░░░░░░░░░░░░░░░░░░░░░░░░░░░░░░░

      Unrecoverable: disks 1, 2, 3, 4 and 5 are lost,
      and parity can only make up for two.
      """
    expect result.exit_code == 1 and result.stdout.ends_with("\n\n{ending}\n\n")
    expect run_command("bulk 1 2 3 4 5 -m 1").stdout.lines().last()
      == "Unrecoverable: disks 1, 2, 3, 4 and 5 are lost, and parity can only make up for two."
  })
}

test "only a small league is narrated" with scenarios {
  with_tool(() => {
    expect run_command("watch 1 2 -p {each(9, 13)}")
      == bad_command_line("--prime must be 3, 5, 7 or 11, though bulk takes larger ones")
  })
}

test "every story has a step for each lost block, and fits 80 columns" with scenarios {
  prime = each(3, 5, 7, 11)
  with_tool(() => {
    for first in 1..=prime {
      for second in first..=prime {
        disks = if first == second { ["{first}"] } else { ["{second}", "{first}"] }
        result = run_command("watch {disks.join(" ")} -p {prime}")
        expect result.exit_code == 0
        expect result.stdout.count(", on disk ") == disks.size * (prime - 1) / 2
        expect result.stdout.lines().all(line => line.char_count() <= 80)
      }
    }
  })
}

test "any story fits 80 columns, whatever is smashed or typed" (picks: List<u8>, keys: List<u8>)
    with scenarios {
  (command, prime) = (each("watch", "play"), each(3, 5, 7, 11))
  disks = Set.of(picks.map(pick => pick % prime + 1) + [prime]).keys().sorted()
  input = keys.map(key => "{Char(u8('a') + key % 26)}\n").join("")
  with_tool(() => {
    result = run_command("{command} {disks.map(disk => "{disk}").join(" ")} -p {prime}", input)
    expect result.exit_code == if disks.size > 2 { 1 } else { 0 }
    for line in result.stdout.lines() { expect line.char_count() <= 80 }
  })
}

test "with no disks named, it asks until the answer is good" with scenarios {
  with_tool(() => {
    result = run_command("watch", input: concat(["\n8 1\n3 3\n", [u8(0xff)], "\n 6, 3\r\n"]))
    expect result.exit_code == 0
    expect result.stdout.lines()
        .filter(line => line.starts_with("Try") or line.starts_with("CRUNCH"))
      == [
        "Try again: name at least one disk.",
        "Try again: the disks are numbered from 1 to 7.",
        "Try again: disk 3 can only be smashed once.",
        "Try again: the disks are numbered from 1 to 7.",
        "CRUNCH! You smash disks 3 and 6.",
      ]
  })
}

test "the input may end before any disk is picked" with scenarios {
  with_tool(() => {
    result = run_command("watch")
    expect result.exit_code == 2
    expect result.stderr == "rescue: the input ended before any disk was picked\n"
  })
}

test "play keeps the score" with scenarios {
  with_tool(() => {
    perfect = run_command("play -p 5", input: "1 2\nd\nb\nc\na\n")
    expect perfect.exit_code == 0
    expect perfect.stdout.contains("A clean sheet!") and perfect.stdout.contains("RESCUED!")

    // There's a miss, a typo, a hint and a step, and then the input ends.
    muddled = run_command("play 1 2 -p 5", input: "a\nq\n\nd\n")
    expect muddled.exit_code == 0
    expect muddled.stdout.contains("You found 1 step, with 3 hints and 1 miss.")
    expect muddled.stdout.contains("RESCUED!")
  })
}

test "play answers each guess, and shows what's still lost" with scenarios {
  with_tool(() => {
    result = run_command("play 1 2 -p 5", input: "c\nq\nYETIS\nd\nd\n\n")
    question = "Which team can restore a block (or Enter for a hint)? "
    game = """
        disk 1  │░A-Y░│░C-D░│
        disk 2  │░B-Y░│░A-C░│

      {question}

      The Cobras lack both C-D and A-C, and one XOR can't restore two.

      {question}

      Try again: give a team's initial or its name.

      {question}

      The Yetis are guests, and have no parity to work from.

      {question}

      The Dingoes restore C-D, on disk 1.
      B-D ⊕ D-Y ⊕ A-D
      = 1971 Lost Ball Urn  Nell Ivers

        disk 1  │░A-Y░│ C-D │
        disk 2  │░B-Y░│░A-C░│

      {question}

      The Dingoes lack nothing.

      {question}

      The Badgers restore B-Y, on disk 2.
      B-D ⊕ A-B ⊕ B-C
      = parity 31393731205c757e…

        disk 1  │░A-Y░│ C-D │
        disk 2  │ B-Y │░A-C░│

      {question}

      The Cobras restore A-C, on disk 2.
      C-D ⊕ C-Y ⊕ B-C
      = 1972 Lost Ball Urn  Hal Brandt

        disk 1  │░A-Y░│ C-D │

      The Alpacas restore A-Y, on disk 1.
      A-C ⊕ A-B ⊕ A-D
      = parity 31393733204e6d79…

      These two rounds form one cycle through every team.

        Y   C   Z   Y  Strokes down are matches on disk 1,
         \\ / \\ · · /   and strokes up are on disk 2.
          A   D   B    ░ is a lost block, and · never held one.

      You found 1 step, with 3 hints and 3 misses.
      """
    expect result.exit_code == 0 and result.stdout.contains("\n\n{game}\n\nRESCUED!\n")
  })
}

// A file that another program changes while it's being stored.
import sim
import server/scenarios { main_host, read_file, run_command, write_file }
import ../scenes { cups, is_folder, refusal, with_files }

type Change =
  | edit_in_place
  | edit_and_grow
  | empty_out
  | hidden_edit
  | chmod
  | swap_for_other
  | remove

// Changes cups.txt, as another program would.
fn Change.make(self) {
  file = io.open_to_write("cups.txt")
  before = file_details.metadata_of(file)
  match self {
    :edit_in_place => file.write_at(0, "A")
    :edit_and_grow => {
      file.write_at(0, "A")
      file.add("Z")
    }
    :empty_out => file.resize(0)
    :hidden_edit => {
      file.write_at(0, "A")
      file_details.set_metadata(file, modified: before.modified)
    }
    :chmod => file_details.chmod("cups.txt", 0o600)
    :swap_for_other => io.rename("other.txt", "cups.txt")
    :remove => io.remove("cups.txt")
  }
}

// What a store comes to if the change is made before this file operation.
fn store_during(change: Change, operation: Int) -> Text {
  write_file("cups.txt", cups)
  write_file("other.txt", "x")
  scenarios.wait(1s)  // An edit within a tick of the last one keeps the file's times.
  folder = "club-{operation}"
  (result, _) = sim.pause_at_file_operation(
    operation,
    1m,
    () => run_command("store cups.txt {folder} -p 3"),
    _ => main_host().run_function(() => change.make() catch _ { panic("no change") }),
  )

  if result.exit_code == 0 {
    stored = run_command("fetch {folder}").stdout
    if stored == cups { return "old" }
    expect stored == read_file("cups.txt")
    return "new"
  }

  expect not is_folder(folder)
  if result == refusal("\"cups.txt\": no such file or folder") { return "missing" }
  expect result == refusal("\"cups.txt\": it has changed since it was read")
  "refused"
}

test "store keeps no reading that a change overlapped" with scenarios {
  change = each(Change.all)
  with_files(() => {
    var outcomes = List.filled_by(12, i => store_during(change, i + 1))
    outcomes.dedup()
    expect outcomes.join(" ") == match change {
      :edit_in_place | :edit_and_grow | :empty_out => "new refused old"
      :hidden_edit | :swap_for_other => "new old"
      :chmod => "old"
      :remove => "missing old"
    }
  })
}

// Deletes from the hidden folder at each step of a save. A save can only be paused on a simulated
// machine, so these tests can't share the disk of file_sets.tests.
import io
import sim
import server/scenarios { run_command }
import ./file_sets
import ./machine { hidden_folder_in, on_machine }

// `b` has no old file, `d` and `e` are leftovers, and `other` isn't in the set.
const old_set: List<Text> = ["a: old", "c: old", "d: old", "e: old", "other: old"]
const new_set: List<Text> = ["a: new", "b: new", "c: new", "other: old"]

// The save makes fewer file operations than this.
const most_operations = 200

fn save_new_set() -> u8 {
  names: List<Text> = ["a", "b", "c"]
  possible_names: List<Text> = ["a", "d", "e"]
  _ = file_sets.save(
    "wall",
    names,
    :remove(Set.of(possible_names)),
    (_, add) => add("new"),
  ) catch e {
    return io.report(1, "{e}")
  }

  0
}

fn name_of(entry: Str) -> Str { entry.cut(':').0 }

// Everything in the folder, with what each file says.
fn contents() -> List<Text> {
  on_machine(() => io.list_names("wall")).map(name => {
    "{name}: {scenarios.read_file("wall/{name}") else "no file"}"
  })
}

// The disk then fails after this many syncs, if any number is given.
fn restore_old_set(syncs: Int?) {
  on_machine(() => io.remove_tree("wall", durable: false))
  for entry in old_set { scenarios.write_file("wall/{name_of(entry)}", "old") }
  scenarios.main_host().edit_disk(disk => { disk.syncs_before_failure = syncs })
}

fn syncs_in_a_save() -> Int {
  var syncs = 0
  loop {
    restore_old_set(syncs)
    if run_command("").exit_code == 0 { return syncs }
    syncs += 1
  }
}

// `rm -r` deletes a file at a time, so a save may also find only some of them gone.
type Deletion = whole_folder | drafts | old_files | first_file | last_file

// Returns the names of the files that it deleted.
fn delete_hidden(deletion: Deletion) -> List<Text> {
  hidden = hidden_folder_in("wall") else return []
  found = io.list_names(hidden)
  chosen: List<Text> = match deletion {
    :whole_folder => found
    :drafts => found.filter(name => name.ends_with(".new"))
    :old_files => found.filter(name => not name.ends_with(".new"))
    :first_file => found.first_items(1)
    :last_file => found.last_items(1)
  }

  for name in chosen { io.remove("{hidden}/{name}", durable: false) }
  if deletion == :whole_folder { io.remove(hidden, durable: false) }
  chosen
}

test "whenever hidden files go, a failed save destroys no old file, and says if any went with them"
    with scenarios {
  deletion = each(Deletion.all)
  last_sync_fails = each(false, true)  // If so, they may also go while the save is being undone.
  scenarios.run(save_new_set, autostart: false, () => {
    syncs = if last_sync_fails { syncs_in_a_save() - 1 } else { none }
    for operation in 1..=most_operations {
      restore_old_set(syncs)
      (ran, deleted) = sim.pause_at_file_operation(
        operation,
        1m,
        () => run_command(""),
        _ => on_machine(() => delete_hidden(deletion)),
      )

      if ran.exit_code == 0 {
        expect contents() == new_set and ran.stderr == ""
      } else {
        spared = old_set.filter(entry => not (deleted else []).has(name_of(entry)))
        expect contents() == spared
        expect ran.stderr.contains("old sheets are lost") == (spared != old_set)
        expect ran.stderr.lines().size == if spared == old_set { 1 } else { 2 }
        expect ["a", "b", "c", "d", "e"].any(name => ran.stderr.contains("\"wall/{name}\": "))
      }

      if deleted is none { return }
    }

    panic("the save has more steps than were tried")
  })
}

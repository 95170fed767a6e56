import sockets { FakeSignals }
import system { FakeDisk }

// The second file of the set is new, and `other` isn't in the set.
const names: List<Text> = ["a", "b", "c"]
const old_set: List<Text> = ["a: old", "c: old", "other: kept"]
const new_set: List<Text> = ["a: new 0", "b: new 1", "c: new 2", "other: kept"]

// Of the names that may be leftovers, `a` is in the set and `f` isn't on the disk.
const possible_names: List<Text> = ["a", "d", "e", "f"]
const larger_set: List<Text> = ["a: old", "c: old", "d: old", "e: old", "other: kept"]

// A save of this set makes fewer calls and changes than these.
const most_calls = 200
const most_changes = 50

fn disk_with_old_set() -> FakeDisk {
  var disk = FakeDisk.new()
  for (name, text) in [("a", "old"), ("c", "old"), ("other", "kept")] {
    disk.write_file("wall/{name}", text)
  }

  disk
}

with Fs, Disk, FileInfo, FileControl = disk_with_old_set(), Signals = FakeSignals.new()

// Makes the old set the larger one.
fn add_leftovers() {
  for name in ["d", "e"] { io.save("wall/{name}", "old") }
}

// Calls `meanwhile` as each new file is written.
fn save_while(cleans: Bool, meanwhile: fn() fails io.Error) -> Int {
  save("wall", names, if cleans { :remove(Set.of(possible_names)) } else { :keep }, (at, add) => {
    meanwhile()
    add("new {at}")
  })
}

fn save_new_set(cleans: Bool = false) -> Int {
  save_while(cleans, () => {})
}

// Everything in the folder, with what each file says.
fn contents(folder: Path = "wall") -> List<Text> {
  io.list(folder).map(entry => {
    if entry.stat.kind == :file {
      "{entry.name}: {io.read_text("{folder}/{entry.name}")}"
    } else {
      "{entry.name}/"
    }
  })
}

// Some of one set may be missing. If so, all the old files can be found, in place or hidden.
fn expect_no_mix(before: [Text] = old_set) {
  (hidden, shown) = (
    contents().filter(entry => entry.starts_with(".")),
    contents().filter(entry => not entry.starts_with(".")),
  )
  expect shown.all(entry => before.has(entry)) or shown.all(entry => new_set.has(entry))
  if shown == new_set { return }

  kept = shown + hidden.flat_map(entry => contents("wall/{entry.trim_suffix("/")}"))
  expect before.all(entry => kept.has(entry))
}

// Whether a leftover is anywhere on the disk, even in a hidden folder.
fn has_leftover() -> Bool {
  Fs.files.keys().any(path => path.ends_with("/d") or path.ends_with("/e"))
}

test "it saves the set, keeps an old file's permissions and touches nothing else" {
  file_details.chmod("wall/a", 0o640)
  _ = save_new_set()
  expect contents() == new_set
  expect file_details.metadata("wall/a", follow: false)?.mode == 0o640
}

test "it works on a disk with no locks, links or syncs of folders" {
  Fs.has_flock = false
  Fs.supports_links = false
  Fs.can_sync_folders = false
  _ = save_new_set()
  expect contents() == new_set
}

test "a folder, a link or a read-only file is named, and nothing changes" {
  io.remove("wall/c")
  match each(0..3) {
    0 => io.make_folders("wall/c")
    1 => file_details.make_symlink("other", "wall/c")
    else => {
      io.save("wall/c", "old")
      file_details.chmod("wall/c", 0o444)
    }
  }

  before = contents()
  expect save_new_set() fails io.Error { path: "wall/c", .. }
  expect contents() == before
}

test "a full disk names the file that didn't fit" {
  Fs.free_bytes = 12
  expect save_new_set() fails io.Error { path: "wall/c", reason: :full, .. }
  expect contents() == old_set
}

test "whichever call fails, it leaves just the old set and its leftovers, or the new set" {
  cleans = each(false, true)
  if cleans { add_leftovers() }
  failing = each(0..=most_calls)
  Fs.failing_calls = [failing]
  removed = save_new_set(cleans) catch e {
    expect names.any(name => e.path == "wall/{name}")
      or (cleans and e.path is "wall" | "wall/d" | "wall/e")
    expect contents() == if cleans { larger_set } else { old_set }
    return
  }

  was_reached = Fs.failing_calls.is_empty()
  Fs.failing_calls = []
  expect contents().filter(entry => not entry.starts_with(".saving~")) == new_set
  expect removed == (if cleans { 2 } else { 0 }) and not has_leftover()
  if failing == most_calls { expect not was_reached }
}

test "a disk that stops syncing leaves the old set" {
  Fs.syncs_before_failure = each(0..most_changes)
  _ = save_new_set() catch _ {
    expect contents() == old_set
    return
  }

  expect contents() == new_set
}

test "if the disk also fails while the old set is put back, there's no mix, and none of it is lost" {
  Fs.failing_changes = [each(0..most_changes), each(0..8)]
  _ = save_new_set() catch _ { 0 }
  Fs.failing_changes = []
  expect_no_mix()
}

test "a power cut leaves no mix, and loses none of the old set" {
  changes = each(0..=most_changes)
  Disk.power_loss_after = changes
  _ = save_new_set() catch _ { 0 }
  Disk.restart(each(0..10))
  expect_no_mix()
  if changes == most_changes { expect contents().last_items(4) == new_set }
}

test "it removes the leftovers, and doesn't count a file that it replaces" {
  add_leftovers()
  expect save_new_set(cleans: true) == 2 and contents() == new_set
  expect save_new_set(cleans: true) == 0 and contents() == new_set
}

test "a name in other capitals is no leftover, even on a disk that ignores them" {
  Fs.ignores_case = true
  io.save("wall/D", "kept")
  expect save_new_set(cleans: true) == 0 and contents() == ["D: kept"] + new_set
}

test "a leftover that's read-only or no plain file is named, even for root, and nothing changes" {
  Fs.ignores_modes = each(false, true)
  io.save("wall/d", "old")
  match each(0..5) {
    0 => io.make_folders("wall/e")
    1 => file_details.make_symlink("other", "wall/e")
    2 => file_details.make_symlink("missing", "wall/e")
    3 => file_details.make_pipe("wall/e", 0o644)
    else => {
      io.save("wall/e", "old")
      file_details.chmod("wall/e", 0o444)
    }
  }

  before = contents()
  expect save_new_set(cleans: true) fails io.Error { path: "wall/e", .. }
  expect contents() == before
}

test "a leftover that's deleted during the save isn't counted" {
  add_leftovers()
  expect save_while(cleans: true, () => io.remove("wall/d")) == 1
  expect contents() == new_set
}

test "a leftover that's made read-only during the save keeps the whole old set" {
  add_leftovers()
  expect save_while(cleans: true, () => file_details.chmod("wall/e", 0o444)) fails io.Error {
    path: "wall/e",
    reason: :denied,
    ..,
  }

  expect contents() == larger_set
}

test "a leftover that can't be deleted from the hidden folder is named, and the new set stays" {
  var was_reached = false
  for failing in 0..=most_calls {
    io.remove_tree("wall")
    for name in ["a", "c", "d", "e"] { Fs.write_file("wall/{name}", "old") }
    Fs.write_file("wall/other", "kept")

    // From this call on, the disk doesn't work.
    Fs.failing_calls = [failing] + List.filled(most_calls, 0)
    named = {
      _ = save_new_set(cleans: true)
      ""
    } catch e {
      e.path
    }

    Fs.failing_calls = []

    if named == "" {
      expect not has_leftover()
    } else if named.starts_with("wall/.saving~") {
      expect (named.ends_with("/d") or named.ends_with("/e")) and contents()[1..] == new_set
      was_reached = true
    }
  }

  expect was_reached
}

test "after a second failure or a power cut, no leftover is lost early or mixed with the new set" {
  add_leftovers()
  changes = each(0..=most_changes)
  has_power = each(true, false)
  if has_power {
    Fs.failing_changes = [changes, each(0..10)]
  } else {
    Disk.power_loss_after = changes
  }

  _ = save_new_set(cleans: true) catch _ { 0 }
  Fs.failing_changes = []
  if not has_power { Disk.restart(each(0..10)) }
  expect_no_mix(larger_set)
  if changes == most_changes { expect contents().last_items(4) == new_set }
}

test "root replaces or removes an old file exactly if someone may write it" {
  Fs.ignores_modes = true
  add_leftovers()
  name = each("a", "c", "e")
  path: Path = "wall/{name}"
  mode = each(0..=0o777)
  is_set_early = each(true, false)  // If not, the mode changes while the new files are written.
  if is_set_early { file_details.chmod(path, mode) }
  is_writable = [0o200, 0o020, 0o002].any(bit => (mode & bit) != 0)
  _ = save_while(cleans: true, () => file_details.chmod(path, mode)) catch e {
    expect not is_writable and (e.path, e.reason) == ("wall/{name}", :denied)
    expect contents() == larger_set and file_details.metadata(path, follow: false)?.mode == mode
    return
  }

  expect is_writable and contents() == new_set
}

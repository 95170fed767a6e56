import sockets { FakeSignals }
import system { FakeDisk }

// The second file of the set is new, and `other` isn't in the set.
const names: List<Text> = ["a", "b", "c"]
const old_set: List<Text> = ["a: old", "c: old", "other: kept"]
const new_set: List<Text> = ["a: new 0", "b: new 1", "c: new 2", "other: kept"]

fn disk_with_old_set() -> FakeDisk {
  var disk = FakeDisk.new()
  for (name, text) in [("a", "old"), ("c", "old"), ("other", "kept")] {
    disk.write_file("wall/{name}", text)
  }

  disk
}

with Fs, Disk, FileInfo, FileControl = disk_with_old_set(), Signals = FakeSignals.new()

fn save_new_set() { save("wall", names, (at, add) => add("new {at}")) }

// Everything in the folder, with what each file says.
fn contents(folder: Path = "wall") -> List<Text> {
  io.list(folder).map(entry => {
    if entry.stat.kind == :file {
      "{entry.name}: {io.read_text("{folder}/{entry.name}")}"
    } else {
      "{entry.name}/"
    }
  })
}

test "it saves the set, keeps an old file's permissions and touches nothing else" {
  file_details.chmod("wall/a", 0o640)
  save_new_set()
  expect contents() == new_set
  expect file_details.metadata("wall/a", follow: false)?.mode == 0o640
}

test "it works on a disk with no locks, links or syncs of folders" {
  Fs.has_flock = false
  Fs.supports_links = false
  Fs.can_sync_folders = false
  save_new_set()
  expect contents() == new_set
}

test "a folder, a link or a read-only file is named, and nothing changes" {
  io.remove("wall/c")
  match each(0..3) {
    0 => io.make_folders("wall/c")
    1 => file_details.make_symlink("other", "wall/c")
    else => {
      io.save("wall/c", "old")
      file_details.chmod("wall/c", 0o444)
    }
  }

  before = contents()
  expect save_new_set() fails io.Error { path: "wall/c", .. }
  expect contents() == before
}

test "a full disk names the file that didn't fit" {
  Fs.free_bytes = 12
  expect save_new_set() fails io.Error { path: "wall/c", reason: :full, .. }
  expect contents() == old_set
}

// A save of this set makes fewer calls and changes than these.
const most_calls = 200
const most_changes = 50

test "whichever call fails, a save that fails leaves just the old set" {
  failing = each(0..=most_calls)
  Fs.failing_calls = [failing]
  save_new_set() catch e {
    expect names.any(name => e.path == "wall/{name}") and contents() == old_set
    return
  }

  was_reached = Fs.failing_calls.is_empty()
  Fs.failing_calls = []
  expect contents().filter(entry => not entry.starts_with(".saving~")) == new_set
  if failing == most_calls { expect not was_reached }
}

test "a disk that stops syncing leaves the old set" {
  Fs.syncs_before_failure = each(0..most_changes)
  save_new_set() catch _ {
    expect contents() == old_set
    return
  }

  expect contents() == new_set
}

// Some of one set may be missing. If so, all the old files can be found, in place or hidden.
fn expect_no_mix() {
  (hidden, shown) = (
    contents().filter(entry => entry.starts_with(".")),
    contents().filter(entry => not entry.starts_with(".")),
  )
  expect shown.all(entry => old_set.has(entry)) or shown.all(entry => new_set.has(entry))
  if shown == new_set { return }

  kept = shown + hidden.flat_map(entry => contents("wall/{entry.trim_suffix("/")}"))
  expect old_set.all(entry => kept.has(entry))
}

test "if the disk also fails while the old set is put back, there's no mix, and none of it is lost" {
  Fs.failing_changes = [each(0..most_changes), each(0..8)]
  save_new_set() catch _ {}
  Fs.failing_changes = []
  expect_no_mix()
}

test "a power cut leaves no mix, and loses none of the old set" {
  changes = each(0..=most_changes)
  Disk.power_loss_after = changes
  save_new_set() catch _ {}
  Disk.restart(each(0..10))
  expect_no_mix()
  if changes == most_changes { expect contents().last_items(4) == new_set }
}

// Saves a set of files in one folder, all or none.
//
// The new files are first written in a hidden folder. Then all the old ones move out, before any
// new one moves in, so that not even a run that's killed outright leaves some of each.
// Leftovers, the old files that no new one replaces, move out and go back with the rest.
import file_details
import io
import sockets
import tasks
import unix { SignalKind }

// Asking for a signal takes longer than writing one of an SVG's shapes.
const bytes_between_checks = 1 << 16

// `fill` writes the file at an index in `names`. A failure names the file that couldn't be saved or
// removed. A file that's named in `cleared` but not in `names` is a leftover, and this returns how
// many of those it removed.
// After Ctrl-C, this leaves the old set or the new one, and then ends the program.
pub fn save(
  folder: Path,
  names: [Text],
  cleared: Set<Text>,
  fill: fn(Int, fn([u8]) fails io.Error) fails io.Error,
) -> Int {
  require not names.is_empty()

  hidden: Path = "{folder}/.saving~{Random.below(1 << 48).hex(12)}"
  var set = FileSet { folder, hidden, names }

  // Runs take turns, or they could shuffle their sets together, or miss each other's leftovers.
  _lock = set.blaming(0, () => lock(folder))

  // Only a listing has each name's own capitals, on a disk that ignores them.
  if not cleared.is_empty() {
    set.leftovers = leftovers_among(io.list_names(folder), names, cleared)
  }

  // A signal only goes in a queue, so that a second Ctrl-C can't cut the cleanup short.
  sockets.receive_signals([:int, :term, :hup], signals => {
    var received: SignalKind? = none
    removed = set.save((at, add) => {
      var unchecked = bytes_between_checks
      fill(at, bytes => {
        if unchecked >= bytes_between_checks {
          received = signals.next(wait: 0s)
          if received is not none { fail io.error(folder, :canceled) }
          unchecked = 0
        }

        unchecked += bytes.size
        add(bytes)
      })
    }) catch e {
      if received is none { fail e }
      0
    }

    if (received else signals.next(wait: 0s)) is some(signal) {
      Signals.exit_with_signal(signal)  // This only says how the program is to end.
      tasks.quit(signal.exit_code())
    }

    removed
  })
}

fn leftovers_among(found: [Text], names: [Text], cleared: Set<Text>) -> List<Text> {
  claim every name: Text {
    result.has(name) == (found.has(name) and cleared.has(name) and not names.has(name))
  }

  // No file of the new set is ever taken for a leftover.
  claim every name in names { not result.has(name) }

  found.filter(name => cleared.has(name) and not names.has(name))
}

// Returns none on a disk that has no locks.
fn lock(folder: Path) -> io.Lock? {
  io.lock("{folder}/") catch io.Error { reason: :unsupported, .. } { none }
}

type FileSet { folder: Path, hidden: Path, names: [Text], leftovers: List<Text> = [] }

fn FileSet.place(self, at: Int) -> Path { "{@folder}/{@names[at]}" }
fn FileSet.draft(self, at: Int) -> Path { "{@hidden}/{at}.new" }
fn FileSet.backup(self, at: Int) -> Path { "{@hidden}/{@names[at]}" }

// Names one of the set's files in a failure, since the hidden ones mean nothing to the user.
fn FileSet.blaming<R>(self, at: Int, step: fn() -> R fails io.Error) -> R {
  step() catch e { fail io.error(@place(at), e.reason) }
}

fn FileSet.each_file(self, step: fn(Int) fails io.Error) {
  for at in 0..@names.size { @blaming(at, () => step(at)) }
}

// `step` is given a leftover's place and its backup.
fn FileSet.each_leftover(self, step: fn(Path, Path) fails io.Error) {
  for name in @leftovers {
    place: Path = "{@folder}/{name}"
    step(place, "{@hidden}/{name}") catch e { fail io.error(place, e.reason) }
  }
}

fn FileSet.save(self, fill: fn(Int, fn([u8]) fails io.Error) fails io.Error) -> Int {
  @each_file(at => { _ = has_old_file(@place(at)) })  // Most failures are found before any work.
  @each_leftover((place, _) => { _ = has_leftover(place) })
  {
    @blaming(0, () => file_details.make_folder(@hidden, 0o700))
    @each_file(at => io.stage_with(@place(at), @draft(at), add => fill(at, add)))
  } catch e {
    _ = @remove_hidden()
    fail e
  }

  removed = @swap() catch e {
    @swap_back() catch _ {
      Log.line("primewall: any old files that couldn't be put back are in {@hidden}")
      fail e
    }

    _ = @remove_hidden()
    fail e
  }

  // A leftover isn't removed while it's still in the hidden folder.
  if not @remove_hidden() {
    for name in @leftovers { io.remove("{@hidden}/{name}", durable: false) }
  }

  removed
}

// Fails if the name is taken by anything but a plain file that this user may write.
fn has_old_file(path: Path) -> Bool {
  found = io.stat_no_follow(path) else return false
  match found.kind {
    :file => _ = io.open_to_write(path, create: false, durable: false)
    :folder => fail io.error(path, :is_folder)
    :link => fail io.error(path, :link)
    else => fail io.error(path, :not_file)
  }

  true
}

// Root may write any file, but a read-only one is meant to be kept.
fn has_leftover(path: Path) -> Bool {
  if file_details.metadata(path, follow: false) is some(found) and (found.mode & 0o222) == 0 {
    fail io.error(path, :denied)
  }

  has_old_file(path)
}

// Returns how many leftovers it moved out, since one may have been deleted in the meantime.
fn FileSet.swap(self) -> Int {
  var moved = 0
  @each_leftover((place, backup) => {
    if has_leftover(place) {
      io.rename(place, backup, durable: false)
      moved += 1
    }
  })

  @each_file(at => {
    if has_old_file(@place(at)) { io.rename(@place(at), @backup(at), durable: false) }
  })

  @blaming(0, () => io.sync_all([@hidden, @folder]))
  @each_file(at => io.rename(@draft(at), @place(at), durable: false))
  @blaming(0, () => io.sync(@folder))
  moved
}

// This goes by what's on the disk, since a move that failed may still have been made. The old files
// go back even if the disk can no longer sync.
fn FileSet.swap_back(self) {
  @each_file(at => {
    if not io.exists(@draft(at)) { io.remove(@place(at), durable: false) }
  })

  io.sync(@folder) catch _ {}
  @each_file(at => {
    if io.exists(@backup(at)) { io.rename(@backup(at), @place(at), durable: false) }
  })

  @each_leftover((place, backup) => {
    if io.exists(backup) { io.rename(backup, place, durable: false) }
  })

  io.sync(@folder) catch _ {}
}

// The set is whole by now, old or new, so a failure here is only logged, and returns false.
fn FileSet.remove_hidden(self) -> Bool {
  io.remove_tree(@hidden, durable: false) catch e {
    Log.line("primewall: couldn't remove {e}")
    return false
  }

  true
}

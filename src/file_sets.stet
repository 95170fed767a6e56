// Saves a set of files in one folder, all or none.
//
// The new files are first written in a hidden folder. Then all the old ones move out, before any
// new one moves in, so that not even a run that's killed outright leaves some of each.
// Leftovers, the old files that no new one replaces, move out and go back with the rest.
// The hidden folder may be deleted at any time, so a draft that's gone may never have moved in.
import file_details
import io
import sockets { SignalQueue }
import system
import tasks
import unix { Metadata, SignalKind }

// Asking for a signal takes longer than writing one of an SVG's shapes.
const bytes_between_checks = 1 << 16

// A run that waits any longer for its turn says why.
const quiet_wait = 2s

// What becomes of the leftovers. A file is one if it has a possible name that the set doesn't use.
pub type Leftovers = keep | remove(possible_names: Set<Text>)

type FileSet { folder: Path, hidden: Path, names: [Text], leftovers: List<Text> = [] }

// A rename of the file that has, or is to have, this name in the set's folder.
type Move { name: Text, from: Path, to: Path }

// The old files that a swap has moved out, and the new ones that it has moved in.
type Moves { departed: List<Move> = [], arrived: List<Move> = [] }

// Returns how many leftovers it removed. `fill` writes the file at an index in `names`. A failure
// names the file that couldn't be saved or removed.
// After Ctrl-C, this leaves the old set or the new one, and then ends the program.
pub fn save(
  folder: Path,
  names: [Text],
  leftovers: Leftovers,
  fill: fn(Int, fn([u8]) fails io.Error) fails io.Error,
) -> Int {
  require not names.is_empty()

  hidden: Path = "{folder}/.saving~{Random.below(1 << 48).hex(12)}"
  var set = FileSet { folder, hidden, names }

  // Runs take turns, or they could shuffle their sets together, or miss each other's leftovers.
  _lock = set.blaming(names[0], () => lock(folder))

  // Only a listing has each name's own capitals, on a disk that ignores them.
  if leftovers is :remove(possible_names) {
    set.leftovers = leftovers_among(io.list_names(folder), names, possible_names)
  }

  // A signal only goes in a queue, so that a second Ctrl-C can't cut the cleanup short.
  sockets.receive_signals([:int, :term, :hup], signals => {
    set.check_old_files()
    set.write_drafts(signals, fill)
    removed = set.swap_or_undo()
    set.delete_old_files()
    if signals.next(wait: 0s) is some(signal) { quit_by(signal) }
    removed
  })
}

fn quit_by(signal: SignalKind) -> never {
  Signals.exit_with_signal(signal)  // This only says how the program is to end.
  tasks.quit(signal.exit_code())
}

fn leftovers_among(found: [Text], names: [Text], possible_names: Set<Text>) -> List<Text> {
  claim every name: Text {
    result.has(name) == (found.has(name) and possible_names.has(name) and not names.has(name))
  }

  // No file of the new set is ever taken for a leftover.
  claim every name in names { not result.has(name) }

  found.filter(name => possible_names.has(name) and not names.has(name))
}

// Waits for as long as it takes. Returns none on a disk that has no locks.
fn lock(folder: Path) -> io.Lock? {
  opened = io.Folder.open_to_edit(folder)
  var has_spoken = false
  loop {
    // A wait with no end would have the library print advice of its own, which doesn't fit here.
    return opened.lock(if has_spoken { 1h } else { quiet_wait }) catch e {
      if e.reason is :unsupported { return none }
      if e.reason is not :busy { fail e }
      if not has_spoken {
        name = system.unquoted_line(folder.display())
        Log.line("primewall: waiting for another run that is saving sheets in {name}")
      }

      has_spoken = true
      continue
    }
  }
}

fn FileSet.place(self, name: Str) -> Path { "{@folder}/{name}" }
fn FileSet.draft(self, at: Int) -> Path { "{@hidden}/{at}.new" }
fn FileSet.backup(self, name: Str) -> Path { "{@hidden}/{name}" }

// Names one of the set's files in a failure, since the hidden ones mean nothing to the user.
fn FileSet.blaming<R>(self, name: Str, step: fn() -> R fails io.Error) -> R {
  step() catch e { fail io.error(@place(name), e.reason) }
}

fn FileSet.each_of(self, names: [Text], step: fn(Int, Str) fails io.Error) {
  for at, name in names { @blaming(name, () => step(at, name)) }
}

// This finds most failures before any work is done. Each file is checked again as it moves out.
fn FileSet.check_old_files(self) {
  @each_of(@names + @leftovers, (_, name) => {
    path = @place(name)
    if file_details.metadata(path, follow: false) is some(found) { check_replaceable(path, found) }
  })
}

// Fails for anything but a plain file that this user may write.
fn check_replaceable(path: Path, found: Metadata) {
  match found.kind {
    // Root may write any file, but a read-only one is meant to be kept.
    :file if (found.mode & 0o222) == 0 => fail io.error(path, :denied)
    :file => _ = io.open_to_write(path, create: false, durable: false)
    :folder => fail io.error(path, :is_folder)
    :link => fail io.error(path, :link)
    else => fail io.error(path, :not_file)
  }
}

// Writes the new files in the hidden folder. A failure removes that folder, and so does a signal,
// which then ends the program. This is the only step that a signal can cut short.
fn FileSet.write_drafts(
  self,
  signals: SignalQueue,
  fill: fn(Int, fn([u8]) fails io.Error) fails io.Error,
) {
  var received: SignalKind? = none
  {
    @blaming(@names[0], () => file_details.make_folder(@hidden, 0o700))
    @each_of(@names, (at, _) => @write_draft(at, signals, edit received, fill))
  } catch e {
    _ = @remove_hidden()
    if received is some(signal) { quit_by(signal) }
    fail e
  }
}

// If a signal comes, this puts it in `received` and fails.
fn FileSet.write_draft(
  self,
  at: Int,
  signals: SignalQueue,
  edit received: SignalKind?,
  fill: fn(Int, fn([u8]) fails io.Error) fails io.Error,
) {
  var unchecked = bytes_between_checks
  io.stage_with(@place(@names[at]), @draft(at), durable: false, add => fill(at, bytes => {
    if unchecked >= bytes_between_checks {
      received = signals.next(wait: 0s)
      if received is not none { fail io.error(@folder, :canceled) }
      unchecked = 0
    }

    unchecked += bytes.size
    add(bytes)
  }))

  // Syncing a deleted file that's still open makes the library warn of a loss, so this waits until
  // the draft is closed.
  io.sync(@draft(at))
}

// Returns how many leftovers it moved out.
fn FileSet.swap_or_undo(self) -> Int {
  var moves = Moves {}
  @swap(edit moves) catch e {
    @recover(moves)
    fail e
  }
}

// Returns how many leftovers it moved out, since one may have been deleted in the meantime.
fn FileSet.swap(self, edit moves: Moves) -> Int {
  @move_out(@leftovers, edit moves)
  removed = moves.departed.size
  @move_out(@names, edit moves)
  @blaming(@names[0], () => io.sync_all([@hidden, @folder]))
  @move_in(edit moves)
  @blaming(@names[0], () => io.sync(@folder))
  removed
}

fn FileSet.move_out(self, names: [Text], edit moves: Moves) {
  @each_of(names, (_, name) => {
    path = @place(name)
    found = file_details.metadata(path, follow: false) else return
    check_replaceable(path, found)
    make_move(Move { name, from: path, to: @backup(name) }, edit moves.departed)
  })
}

fn FileSet.move_in(self, edit moves: Moves) {
  @each_of(@names, (at, name) => {
    make_move(Move { name, from: @draft(at), to: @place(name) }, edit moves.arrived)
  })
}

// A move that fails is listed too, since it may still have been made, unless something was missing.
fn make_move(take move: Move, edit made: List<Move>) {
  io.rename(move.from, move.to, durable: false) catch e {
    if e.reason is not :missing { made.push(move) }
    fail e
  }

  made.push(move)
}

// Undoes a swap that failed, and tells the user what became of any old file that isn't back.
fn FileSet.recover(self, take moves: Moves) {
  var is_stuck = false
  @swap_back(edit moves) catch _ { is_stuck = true }
  has_lost = moves.has_lost_a_file() catch _ {
    is_stuck = true
    false
  }

  if has_lost {
    Log.line("primewall: old sheets are lost, as they were deleted from {@hidden}")
  }

  if is_stuck {
    Log.line("primewall: any old files that couldn't be put back are in {@hidden}")
  } else {
    _ = @remove_hidden()
  }
}

// Only a new file that was moved in is removed, and then it's taken off the list. The old files go
// back even if the disk can no longer sync.
fn FileSet.swap_back(self, edit moves: Moves) {
  while moves.arrived.last() is some(move) {
    if not io.exists(move.from) { io.remove(move.to, durable: false) }
    _ = moves.arrived.pop()
  }

  io.sync(@folder) catch _ {}
  for name in @names + @leftovers {
    backup = @backup(name)
    if not io.exists(backup) { continue }

    // It may be deleted even now, and the others still have to go back.
    io.rename(backup, @place(name), durable: false) catch io.Error { reason: :missing, .. } {}
  }

  io.sync(@folder) catch _ {}
}

// Whether an old file that was moved out is neither back in its place nor in the hidden folder.
fn Moves.has_lost_a_file(self) -> Bool {
  for move in @departed {
    is_replaced = @arrived.any(arrival => arrival.name == move.name)
    is_back = not is_replaced and io.exists(move.from)
    if not is_back and not io.exists(move.to) { return true }
  }

  false
}

// By now they're in the hidden folder. A replaced file may stay there, but a leftover doesn't count
// as removed until it's gone.
fn FileSet.delete_old_files(self) {
  if @remove_hidden() { return }
  for name in @leftovers { io.remove(@backup(name), durable: false) }
}

// Nothing in it is needed by now, so a failure here is only logged, and returns false.
fn FileSet.remove_hidden(self) -> Bool {
  io.remove_tree(@hidden, durable: false) catch e {
    Log.line("primewall: couldn't remove {e}")
    return false
  }

  true
}

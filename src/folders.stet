// The watchdog's folder. Where an episode's file is says what has become of it, and a worker is
// retired for as long as retired/ has a file of its name.
import io
import system

pub table Place | folder_name: Str {
  inbox         | "inbox"
  working       | "working"
  done          | "done"
  set_aside     | "set-aside"
  retired       | "retired"
  incidents     | "incidents"
}

// The name of a copy of the canary, which no episode can have.
pub type CopyName = Text where it.starts_with(".canary-")

pub type Folders { top: Path }

pub fn Folders.create(top: Path) -> Folders {
  folders = Folders { top }
  for place in Place.all { io.make_folders(folders.of(place)) }
  folders
}

// Returns whether a watchdog with this folder might move or replace the file.
pub fn may_move(top: Path, file: Path) -> Bool {
  [Place.inbox, :working].any(place => io.is_within(file, Folders { top }.of(place)))
}

pub fn Folders.of(self, place: Place) -> Path { "{@top}/{place.folder_name}" }

pub fn Folders.file(self, place: Place, name: Str) -> Path { "{@of(place)}/{name}" }

pub fn Folders.copy_file(self, name: CopyName) -> Path { @file(:working, name) }

pub fn Folders.state_file(self) -> Path { "{@top}/state.json" }

pub fn Folders.workers_lock_file(self) -> Path { "{@top}/workers.lock" }

pub fn Folders.lock_file(self) -> Path { "{@top}/lock" }

// Returns the episodes in a folder, by name.
pub fn Folders.episodes(self, place: Place) -> List<Text> {
  io.list(@of(place)).filter_map(entry => {
    if entry.stat.kind is :file and is_episode_name(entry.name) { copy entry.name } else { none }
  })
}

// A name that begins with a dot is an unfinished upload, or a copy of the canary.
fn is_episode_name(name: Str) -> Bool { not name.starts_with(".") and is_one_line(name) }

// A worker has to get a name on one line of UTF-8.
pub fn is_one_line(name: Str) -> Bool {
  system.raw_name_bytes(name) == name.bytes and name.bytes.all(byte => byte >= ' ')
}

// Neither of these follows a link.
fn is_file(path: Path) -> Bool { io.stat_no_follow(path)?.kind is some(:file) }

fn is_one_file(first: Path, second: Path) -> Bool {
  is_file(first) and is_file(second) and io.is_same_file(first, second)
}

// Moves an episode from the inbox to working/. Returns false if it has gone or is no longer a file,
// or if an earlier episode of that name is still there.
pub fn Folders.admit(self, episode: Str) -> Bool {
  upload = @file(:inbox, episode)
  if not is_file(upload) { return false }
  io.rename_new(upload, @file(:working, episode)) catch e {
    if e.reason is :exists or (e.reason is :missing and not io.exists(upload)) { return false }
    fail e
  }

  true
}

// Moves an episode out of working/, unless it has gone already. It replaces any earlier episode of
// that name.
pub fn Folders.settle(self, episode: Str, to: Place) {
  from = @file(:working, episode)
  if not io.exists(from) { return }

  // Renaming one hard link to a file over another does nothing, and leaves both.
  target = @file(to, episode)
  (if is_one_file(from, target) { io.remove(from) } else { io.rename(from, target) }) catch e {
    if e.reason is not :missing or io.exists(from) { fail e }
  }
}

// A run that's killed during a move may not have synced it. It would look done, and a later power
// failure could still undo it. Each folder is synced before those that its episodes come from.
pub fn Folders.sync_moves(self) {
  for place in [Place.done, :set_aside, :working, :inbox] { io.sync(@of(place)) }
}

// A power failure during `admit` can leave a file under both names, and it would be done twice.
pub fn Folders.finish_admissions(self) {
  for episode in @episodes(:working) {
    in_inbox = @file(:inbox, episode)
    if is_one_file(in_inbox, @file(:working, episode)) { io.remove(in_inbox) }
  }
}

// The last try may have left its copy read-only, or a link in its place, so that goes first.
pub fn Folders.put_copy(self, name: CopyName, contents: [u8]) {
  @remove_copy(name)
  io.save(@copy_file(name), contents)
}

pub fn Folders.remove_copy(self, name: CopyName) { io.remove(@copy_file(name)) }

// Removes the copies of the canary that an earlier run's workers didn't finish.
pub fn Folders.remove_copies(self) {
  for name in io.list_names(@of(:working)) {
    if CopyName.of(name) is some(left) and is_file(@copy_file(left)) { @remove_copy(left) }
  }
}

// The file that a game is kept in, and all that can go wrong with it.
import bytes
import crc
import file_changes { Snapshot }
import file_details
import io
import settings
import ./game { Game, Progress }

// A casebook is this line, then a checksum of the rest, and then the progress.
const heading = "What Is the Vacuum Thinking: a casebook\n"

pub table Refusal | message: LogLine {
  not_a_casebook  | "this isn't a casebook"
  damaged         | "this casebook is damaged"
  in_use          | "another game has this casebook open"
}

pub type Failure =
  | bad_setting(settings.Invalid)
  | cant_make_folder(io.Error)
  | refused(Path, Refusal)
  | cant_open(io.Error)
  | changed(Path)
  | cant_save(io.Error)

// The program's name is part of each line, since a path that began one would be put in quotes.
pub fn Failure.message(self) -> LogLine {
  match self {
    :bad_setting(why) => "vacuum: there's no place for a casebook: {why}"
    :cant_make_folder(why) => "vacuum: there's no place for a casebook: {why}"
    :refused(path, why) => "vacuum: {path}: {why.message}"
    :cant_open(why) => "vacuum: can't open the casebook: {why}"
    :changed(path) => "vacuum: can't save {path}: something else changed the casebook"
    :cant_save(why) => "vacuum: can't save the casebook: {why}"
  }
}

// What a casebook held at some moment, both as its bytes and as the progress that's in them.
data Version { contents: List<u8>, progress: Progress }

// `known` is what this game last read or saved, or none if the casebook hasn't been begun.
pub type Casebook { pub readonly path: Path, known: Version? = none }

pub fn Casebook.saved_game(self) -> Game? {
  @known.map(version => Game.come_back_to(version.progress))
}

pub fn usual_path() -> Path {
  folder = usual_folder() catch e { fail Failure.bad_setting(e) }
  io.make_folders(folder) catch e { fail Failure.cant_make_folder(e) }
  "{folder}/casebook"
}

fn usual_folder() -> Path {
  if_full_path(settings.path("XDG_DATA_HOME/vacuum"))
    else if_full_path(settings.path("LOCALAPPDATA/vacuum"))
    else if_full_path(settings.path("HOME/.local/share/vacuum"))
    else fail settings.invalid("HOME", "it isn't set to a full path")
}

// A relative path would give each folder its own casebook. On Windows, C:\a is /C/a here.
fn if_full_path(path: Path?) -> Path? {
  if path is some(given) and given.display().starts_with("/") { given } else { none }
}

// Other games are kept out until the lock is dropped.
pub fn open(path: Path) -> (Casebook, io.Lock) {
  // So a file that's refused is left untouched.
  claim never uses files except [files.read, io.lock]

  lock_and_load(path) catch e {
    match e {
      Refusal(why) => fail Failure.refused(path, why)
      io.Error(why) => fail Failure.cant_open(why)
    }
  }
}

fn lock_and_load(path: Path) -> (Casebook, io.Lock) {
  // This is so that no lock is left beside a file that's refused.
  _ = load(path)

  // A save replaces the file, so the lock is another one, beside where any link leads.
  lock = io.lock(
    "{file_details.resolve_link(path)}.lock",
    0s,
  ) catch io.Error { reason: :busy, .. } {
    fail Refusal.in_use
  }

  (load(path), lock)
}

fn load(path: Path) -> Casebook {
  claim if succeeds and result.known is some(kept) {
    any io.File.read_all(_) returned found { found == kept.contents }
  }

  file = file_details.open_regular_file(path) catch io.Error { reason: :missing, .. } {
    return Casebook { path }
  }

  // Some other file could be too large to read.
  if file.read_exact(0, heading.size) != copy heading.bytes { fail Refusal.not_a_casebook }
  contents = file.read_all()
  Casebook { path, known: Version { progress: decode(contents), contents } }
}

// A signal doesn't cut this short.
pub fn Casebook.save(edit self, state: Game) {
  // It writes only where there's no file, or over what this game last read or saved.
  claim before Snapshot.replace_if_unchanged(expected, target, _, _) {
    target == old @path and (expected.bytes is none or expected.bytes == old @known?.contents)
  }

  claim if succeeds {
    any Snapshot.replace_if_unchanged(_, _, written, _) returned _ { @known?.contents == written }
  } else {
    @known?.contents == old @known?.contents
  }

  progress = state.progress()
  contents = encode(progress)
  last_seen = Snapshot { bytes: @known?.contents }
  as_cleanup(() => {
    last_seen.replace_if_unchanged(@path, contents) catch io.Error { reason: :changed, .. } {
      // A casebook that was deleted is written again.
      Snapshot { bytes: none }.replace_if_unchanged(@path, contents)
    }
  }) catch e {
    // A folder or a pipe that has taken its place counts as a change.
    if e.reason is :changed | :is_folder | :not_file { fail Failure.changed(@path) }
    fail Failure.cant_save(e)
  }

  @known = Version { contents, progress }
}

// Watching the vacuum isn't worth a write at every step.
pub fn Casebook.save_new_work(edit self, state: Game) {
  if @known is some(last) and last.progress.has_same_work(state.progress()) { return }
  @save(state)
}

pub fn encode(kept: Progress) -> List<u8> {
  body = bytes.encode(kept)
  concat([heading, crc.crc32(0, body).le_bytes(), body])
}

pub fn decode(contents: [u8]) -> Progress {
  rest = contents.strip_prefix(heading) else fail Refusal.not_a_casebook
  checksum = rest.le32(0) else fail Refusal.damaged
  body = rest[4..]
  if crc.crc32(0, body) != checksum { fail Refusal.damaged }
  bytes.try_decode<Progress>(body) else fail Refusal.damaged
}

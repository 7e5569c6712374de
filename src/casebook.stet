// The file that a game is kept in.
import bytes
import crc
import file_details
import io
import settings
import ./game { Game, Progress }

// A casebook is this line, then a checksum of the rest, and then the progress.
const heading = "What Is the Vacuum Thinking: a casebook\n"

pub table Refusal | message: LogLine {
  not_a_casebook  | "this isn't a casebook"
  damaged         | "this casebook is damaged"
  in_use          | "another game has this casebook open"
}

// `saved` is what the file holds, or none if it hasn't been begun.
pub type Casebook { pub readonly path: Path, pub readonly saved: Progress? }

pub fn usual_path() -> Path {
  folder = settings.path("XDG_DATA_HOME/vacuum")
    else settings.path("LOCALAPPDATA/vacuum")
    else settings.path("HOME/.local/share/vacuum")
    else fail settings.invalid("HOME", "it isn't set")
  io.make_folders(folder)
  "{folder}/casebook"
}

// Other games are kept out until the lock is dropped.
pub fn open(path: Path) -> (Casebook, io.Lock) {
  // So a file that's refused is left untouched.
  claim never uses files except [files.read, io.lock]

  // This is so that no lock is left beside a file that's refused.
  _ = load(path)

  // A save replaces the file, so the lock is another one, beside where any link leads.
  lock = io.lock(
    "{file_details.resolve_link(path)}.lock",
    0s,
  ) catch io.Error { reason: :busy, .. } {
    fail Refusal.in_use
  }

  (Casebook { path, saved: load(path) }, lock)
}

fn load(path: Path) -> Progress? {
  file = file_details.open_regular_file(path) catch io.Error { reason: :missing, .. } {
    return none
  }

  // Some other file could be too large to read.
  if file.read_exact(0, heading.size) != copy heading.bytes { fail Refusal.not_a_casebook }
  decode(file.read_all())
}

// A signal doesn't cut this short.
pub fn Casebook.save(edit self, state: Game) {
  progress = state.progress()
  as_cleanup(() => io.save(@path, encode(progress)))
  @saved = progress
}

// Watching the vacuum isn't worth a write at every step.
pub fn Casebook.save_new_work(edit self, state: Game) {
  if @saved is some(last) and last.has_same_work(state.progress()) { return }
  @save(state)
}

pub fn encode(kept: Progress) -> List<u8> {
  body = bytes.encode(kept)
  concat([heading, crc.crc32(0, body).le_bytes(), body])
}

pub fn decode(contents: [u8]) -> Progress {
  rest = contents.strip_prefix(heading) else fail Refusal.not_a_casebook
  checksum = rest.le32(0) else fail Refusal.damaged
  body = rest[4..]
  if crc.crc32(0, body) != checksum { fail Refusal.damaged }
  bytes.try_decode<Progress>(body) else fail Refusal.damaged
}

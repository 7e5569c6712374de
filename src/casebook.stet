// The file that a game is kept in.
import bytes
import crc
import ./game { Progress }

// A casebook is this line, then a checksum of the rest, and then the progress.
const heading = "What Is the Vacuum Thinking: a casebook\n"

pub table Refusal | message: Str {
  not_a_casebook  | "this isn't a casebook"
  damaged         | "this casebook is damaged"
}

pub fn encode(kept: Progress) -> List<u8> {
  body = bytes.encode(kept)
  concat([heading, crc.crc32(0, body).le_bytes(), body])
}

pub fn decode(contents: [u8]) -> Progress {
  rest = contents.strip_prefix(heading) else fail Refusal.not_a_casebook
  checksum = rest.le32(0) else fail Refusal.damaged
  body = rest[4..]
  if crc.crc32(0, body) != checksum { fail Refusal.damaged }
  bytes.try_decode<Progress>(body) else fail Refusal.damaged
}

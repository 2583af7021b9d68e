// The file in a backup that says what it's of, and what the real run changed.
import bytes { Bytes }
import sha256
import ./reversals { Reversal }

const heading = "rehearse backup\n"

pub data Record {
  folder: Text,         // Its real path.
  reversal: Reversal?,  // None until the real run's changes are known.
}

pub Record is Bytes { is_saved = true }

// The heading comes first, then the SHA-256 of the rest.
pub fn Record.encode(self) -> List<u8> {
  body = bytes.encode(self)
  concat([heading, sha256.sha256(body), body])
}

// Returns none if it isn't a record, or is damaged.
pub fn decode(saved: [u8]) -> Record? {
  rest = try saved.strip_prefix(heading)
  body = try rest.slice(32, rest.size)
  if not rest.starts_with(sha256.sha256(body)) { return none }
  bytes.try_decode<Record>(body)
}

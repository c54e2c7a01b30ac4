// The bytes of a save: a line that says what it is, the progress, and a checksum of both.
import bytes
import crc
import ./progress { Progress }

const header = "Stacking Faults save\n"
const checksum_size = 4

// No player gets this far, but a forged save could otherwise make the next deal's number overflow.
const last_deal = 1_000_000_000_000_000

pub fn encode(progress: Progress) -> List<u8> {
  var saved = concat([header, bytes.encode(progress)])
  saved.put_be32(crc.crc32(0, saved))
  saved
}

// Returns none if the bytes are damaged or aren't a save. No bytes at all are a new game.
pub fn decode(saved: [u8]) -> Progress? {
  claim never panics
  claim if saved.is_empty() { result == Progress() }
  claim if result is some(progress) { progress.is_playable() }

  if saved.is_empty() { return Progress() }
  end = saved.size - checksum_size
  checksum = try saved.be32(end)
  if checksum != crc.crc32(0, saved[..end]) { return none }
  progress = try bytes.try_decode<Progress>(try saved[..end].strip_prefix(header))
  if progress.is_playable() and is_within_reach(progress) { progress } else { none }
}

fn is_within_reach(progress: Progress) -> Bool {
  progress.attempts.all(attempt => (attempt?.deal_number else 1) <= last_deal)
}

pub proof fn a_save_opens_again(progress: Progress) {
  require progress.is_playable() and is_within_reach(progress)

  claim decode(encode(progress)) == progress
}

pub proof fn a_changed_byte_is_noticed(progress: Progress, changed: [u8], at: Size, byte: u8) {
  spec saved = encode(progress)

  require at < saved.size and byte != saved[at] and changed == saved.with_item_at(at, byte)

  claim decode(changed) is none

  if at < saved.size - checksum_size {
    crc.crc32_shows_change(0, saved[..saved.size - checksum_size], at, byte)
  }
}

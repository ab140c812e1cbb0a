// What a countryside's file holds.
import bytes { Bytes }
import crc
import ./diary { Bookmark, Diary }
import ./records { Record }

// `earlier` is the record of the years before this one. `changed` is kept here, since copying a
// file can change its own time. `step_back` is where u goes back to.
pub data Save { year: Diary, earlier: Record?, changed: Moment, step_back: Bookmark? = none }

pub Save is Bytes {
  is_saved = true
  step_back as "bookmark"
}

const checksum_size = 4

// A checksum comes first, and covers the rest.
pub fn encode(save: Save) -> List<u8> {
  body = bytes.encode(save)
  var contents = List<u8>()
  contents.put_be32(crc.crc32(0, body))
  contents.extend(body)
  contents
}

// Returns none if the file was cut short or damaged.
pub fn decode(contents: [u8]) -> Save? {
  checksum = try contents.be32(0)
  body = contents[checksum_size..]
  if crc.crc32(0, body) != checksum { return none }
  bytes.try_decode<Save>(body)
}

pub proof fn a_save_reads_back(save: Save) { claim decode(encode(save)) == save }

pub proof fn a_changed_byte_is_noticed(good: [u8], damaged: [u8], at: Size, byte: u8) {
  require decode(good) is not none
  require at < good.size, byte != good[at], damaged == good.with_item_at(at, byte)

  claim decode(damaged) is none

  if at >= checksum_size {
    crc.crc32_shows_change(0, good[checksum_size..], at - checksum_size, byte)
  }
}

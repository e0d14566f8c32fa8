// What goes around a saved region's contents, to show what they are and that they're whole.
//
// Every version of the format has to keep this envelope, which FORMAT.md describes. That's how a
// later version can be told from a damaged version number.

import crc

// Why some bytes weren't opened as a region.
pub type OpenRefusal = not_a_region | later_version | damaged

pub OpenRefusal is Shown {
  fn text(self) -> Text {
    match self {
      :not_a_region => "the bytes aren't a saved region"
      :later_version => "the region was saved in a later version of the format"
      :damaged => "the saved region is damaged"
    }
  }
}

const signature = "TRAPBITS"
const version: u32 = 1

const version_at = 8
const size_at = 12
const contents_at = 20
const checksum_size = 4

// Whether these bytes are an envelope of some version, with the right size and checksum.
pub spec fn is_whole(bytes: [u8]) -> Bool {
  end = bytes.size - 4
  end >= 20
    and bytes[..8] == "TRAPBITS".bytes
    and bytes.load_le64(12) == bytes.size
    and bytes.load_le32(end) == crc.crc32_of(0, bytes[..end])
}

// Whether these bytes are a whole envelope of this version, around these contents.
pub spec fn is_sealed(bytes: [u8], contents: [u8]) -> Bool {
  is_whole(bytes) and bytes.load_le32(8) == 1 and bytes[20..bytes.size - 4] == contents
}

pub fn seal(contents: [u8]) -> List<u8> {
  claim is_sealed(result, contents)

  size = contents_at + contents.size + checksum_size
  var bytes = List<u8>()
  bytes.reserve_exact(size)
  bytes.extend(signature)
  bytes.put_le32(version)
  bytes.put_le64(u64(size))
  bytes.extend(contents)
  bytes.put_le32(crc.crc32(0, bytes))
  bytes
}

// Returns the contents that were sealed.
pub fn unseal(bytes: [u8]) -> [u8] fails OpenRefusal {
  claim never allocates
  claim succeeds == (is_whole(bytes) and bytes.load_le32(8) == 1)
  claim if succeeds { is_sealed(bytes, result) }
  claim (fails :not_a_region) == not bytes.starts_with("TRAPBITS")
  claim (fails :later_version) == (is_whole(bytes) and bytes.load_le32(8) > 1)

  if not bytes.starts_with(signature) { fail :not_a_region }

  end = bytes.size - checksum_size
  if end < contents_at or bytes.load_le64(size_at) != u64(bytes.size) { fail :damaged }
  if bytes.load_le32(end) != crc.crc32(0, bytes[..end]) { fail :damaged }

  if bytes.load_le32(version_at) > version { fail :later_version }
  if bytes.load_le32(version_at) != version { fail :damaged }
  bytes[contents_at..end]
}

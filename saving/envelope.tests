test "what's sealed comes out again" (contents: List<u8>) {
  expect unseal(seal(contents)) == contents
}

test "a whole envelope of another version is refused, and a changed version number is damage" {
  (number, refusal) = each(
    (0, OpenRefusal.damaged),
    (2, OpenRefusal.later_version),
    (0xffff_ffff, OpenRefusal.later_version),
  )

  var bytes = seal("contents")
  bytes.store_le32(version_at, u32(number))
  expect unseal(bytes) fails :damaged

  end = bytes.size - checksum_size
  bytes.store_le32(end, crc.crc32(0, bytes[..end]))
  _ = unseal(bytes) catch found {
    expect found == refusal
    return
  }

  panic("version {number} was opened")
}

test "bytes that are added are refused, even with a checksum that fits them" {
  var bytes = seal("contents")
  bytes.put_le32(crc.crc32(0, bytes))
  expect unseal(bytes) fails :damaged
}

test "each refusal to open names its own fault" {
  expect OpenRefusal.all.map(refusal => "{refusal.name}: {refusal}") == [
    "not_a_region: the bytes aren't a saved region",
    "later_version: the region was saved in a later version of the format",
    "damaged: the saved region is damaged",
  ]
}

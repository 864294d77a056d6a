// Cursors as text, for a URL or a saved bookmark.
//
// A token is URL-safe base64 of a checksum, a letter for the cursor's case, and the key in Stet's
// binary format. The checksum also covers the listing's name, which isn't stored. It catches
// accidents, and not forgery.

part of keyset

// The field's two names keep a token from being read with one of its parts turned around.
Ascending<T: Bytes<For>> is Bytes { value as "ascending" }
Descending<T: Bytes<For>> is Bytes { value as "descending" }

const checksum_size = 4

pub data BadToken {}

BadToken is Shown {
  fn text(self) -> Text { "the cursor is damaged, or belongs to another listing" }
}

// Returns a token of letters, digits, `-` and `_`. Anyone who has it can read the key. `listing`
// names what's being paged, so that listings whose keys have the same type refuse each other's
// tokens.
pub fn Cursor.encode<K: SortKey + Bytes<bytes.Anywhere>>(self, listing: Str) -> Text {
  payload: List<u8> = match self {
    :outside => ['o']
    :before(key) => concat(["b", bytes.encode(key)])
    :after(key) => concat(["a", bytes.encode(key)])
  }

  codec.base64_url(concat([checksum(listing, payload).be_bytes(), payload]))
}

// Reads a token that `encode` wrote for the same type of key and the same listing.
pub fn Cursor.decode<K: SortKey + Bytes<bytes.Anywhere>>(token: Str, listing: Str) -> Cursor<K>
    fails BadToken {
  raw = codec.from_base64_exact(token, codec.base64_url_safe) else fail BadToken {}
  stored = raw.be32(0) else fail BadToken {}
  payload = raw[checksum_size..]
  if stored != checksum(listing, payload) { fail BadToken {} }
  match payload {
    ['o'] => :outside
    ['b', ..] => :before(bytes.try_decode<K>(payload[1..]) else fail BadToken {})
    ['a', ..] => :after(bytes.try_decode<K>(payload[1..]) else fail BadToken {})
    else => fail BadToken {}
  }
}

fn checksum(listing: Str, payload: [u8]) -> u32 { crc.crc32(crc.crc32(0, listing), payload) }

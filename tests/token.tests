import codec
import crc
import keyset { Ascending, BadToken, Cursor, Descending }
import time
import uuid

type OrderKey = (Descending<Moment>, Ascending<Int>)
type Usd = Decimal(2)
type WideKey = (Ascending<Text>, Descending<Usd>, Descending<Bool>, Ascending<List<u8>>)

const sample: Cursor<OrderKey> =
  :after((Descending(Moment.from_seconds(1_800_000_000)), Ascending(42)))

test "a cursor comes back from its token" (cursor: Cursor<WideKey>, listing: Text) {
  token = cursor.encode(listing)
  expect token.bytes.all(byte => byte.is_letter() or byte.is_digit() or byte is '-' | '_')
  expect Cursor<WideKey>.decode(token, listing) == cursor
}

test "a time keeps all of its precision" (cursor: Cursor<OrderKey>) {
  expect Cursor<OrderKey>.decode(cursor.encode("orders"), "orders") == cursor
}

test "dates and UUIDs can be parts" (date: time.Date) {
  cursor = Cursor.before((Descending(date), Ascending(uuid.v4(Random.bytes(16)))))
  expect Cursor<(Descending<time.Date>, Ascending<uuid.Uuid>)>.decode(cursor.encode(""), "")
    == cursor
}

// Tokens live on in links and bookmarks, so a change of format has to be deliberate.
test "the format stays the same" {
  expect sample.encode("orders") == "36x7bGFigaihHgCAmCgXZQaBHrgYKg"
  expect Cursor<OrderKey>.decode("36x7bGFigaihHgCAmCgXZQaBHrgYKg", "orders") == sample
}

test "the format stays the same for the other cursors, and for text" {
  expect Cursor<OrderKey>.outside.encode("orders") == "SFhzxm8"
  cursor = Cursor.before((Ascending<Text>("é"), Descending(true), Descending(-7)))
  expect cursor.encode("orders") == "TAoOJmJjgR64QsOpgaihAYGooSY"
}

test "another listing's token is refused" {
  expect Cursor<OrderKey>.decode(sample.encode("orders"), "refunds") fails BadToken {}
}

test "a token for another sort order is refused" {
  token = sample.encode("orders")
  expect Cursor<(Ascending<Moment>, Ascending<Int>)>.decode(token, "orders") fails BadToken {}
  expect Cursor<(Descending<Moment>, Descending<Int>)>.decode(token, "orders") fails BadToken {}
  expect Cursor<(Descending<Moment>, Ascending<Text>)>.decode(token, "orders") fails BadToken {}
  expect Cursor<Descending<Moment>>.decode(token, "orders") fails BadToken {}
}

test "a token that's cut off, or has any one character changed, is refused" {
  token = sample.encode("orders")
  for at in 0..token.size {
    expect Cursor<OrderKey>.decode(token[..at], "orders") fails BadToken {}
    for other in 32..=126 {
      if other == Int(token[at]) { continue }
      damaged = "{token[..at]}{Char(u8(other))}{token[at + 1..]}"
      expect Cursor<OrderKey>.decode(damaged, "orders") fails BadToken {}
    }
  }
}

// Anyone can work out a checksum, so what's behind it can't be trusted either.
test "a forged token is refused unless it holds a cursor" {
  payload: Str = each("", "x", "a", "b?", "o?")
  checksum = crc.crc32(0, "orders{payload}")
  token = codec.base64_url(concat([checksum.be_bytes(), payload]))
  expect Cursor<OrderKey>.decode(token, "orders") fails BadToken {}
}

type Percent = Int where 0 <= it <= 100

test "a token whose key is outside its type's range is refused" {
  token = Cursor.after(Ascending(101)).encode("scores")
  expect Cursor<Ascending<Percent>>.decode(token, "scores") fails BadToken {}
}

test "other text is refused" (text: Text) {
  expect Cursor<OrderKey>.decode(text, "orders") fails BadToken {}
}

expect "{BadToken {}}" == "the cursor is damaged, or belongs to another listing"

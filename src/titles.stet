// Gives each title a number.
//
// Nearly every title is *simple*: it has 1 to 63 bytes of UTF-8, with no quote or line break
// in it and nothing to trim off it. It's kept as a Key, which is one cache line, so it's hashed
// and compared by a few vector instructions, and found with two cache misses. The others share
// the table, but their bytes are kept apart, which costs a third.
import xxh
import ./rows

const max_titles = Int(u32.max_value())
const max_simple_size = 63
const initial_slots = 16
const bucket_size = 8
const never_simple = ascii_set("\"\r\n")

// A title's bytes, then zeros, and its size in the last byte.
pub type Key = [u64; 8]

// No title has this key.
pub const no_key: Key = [0, 0, 0, 0, 0, 0, 0, u64.max_value()]

type KeySize = Int where 0 <= it <= max_simple_size

// For each size, the bits that a title fills, and those that give its size.
const filled_bits: List<Key> = List.filled_by(64, size => key_of_bytes(List.filled(size, 255), 0))
const size_bits: List<Key> = List.filled_by(64, size => key_of_bytes([], size))

const hash_salt: Key = [
  0x9e37_79b9_7f4a_7c15,
  0xbf58_476d_1ce4_e5b9,
  0x94d0_49bb_1331_11eb,
  0xd6e8_feb8_6659_fd93,
  0xa076_1d64_78bd_642f,
  0xe703_7ed1_a0b4_28db,
  0x8ebc_6af0_9c88_c6e3,
  0x5899_65cc_7537_4cc3,
]

fn key_of_bytes(title: [u8], size: KeySize) -> Key {
  var bytes = [u8(0); 64], key = [u64(0); 8]
  bytes[..title.size].copy_from(title)
  bytes[63] = u8(size)
  for k in 0..8 { key[k] = bytes.load_le64(8 * k) }
  key
}

// The key of the `size` bytes at `start`. It reads at least 64 bytes, whatever the size.
pub inline fn key_at(text: [u8], start: Size, size: Size) -> Key {
  if size > max_simple_size { return long_key(text[start..start + size]) }
  bytes = text[start..start + 64]
  var key = [u64(0); 8]
  for k in 0..8 {
    key[k] = (bytes.load_le64(8 * k) & filled_bits[size][k]) | size_bits[size][k]
  }

  key
}

inline fn key_of(title: [u8]) -> Key {
  if title.size > max_simple_size { long_key(title) } else { key_of_bytes(title, title.size) }
}

// This is only good for hashing. Its size is 0, so it's never the key of a simple title.
inline fn long_key(title: [u8]) -> Key { [xxh.xxh64(title), 0, 0, 0, 0, 0, 0, 0] }

pub inline fn hash_of(key: Key) -> u64 {
  var sum: u64 = 0
  for k in 0..8 {
    word = key[k] ^ hash_salt[k]
    sum +%= (word & 0xffff_ffff) *% (word >> 32)
  }

  (sum ^ (sum >> 32)) *% hash_salt[0]
}

inline fn is_simple(title: [u8]) -> Bool {
  0 < title.size <= max_simple_size
    and title.find_in(never_simple) is none
    and rows.trimmed(title).size == title.size
    and title.utf8() is not none
}

pub inline fn is_simple_key(key: Key) -> Bool { is_simple(bytes_of(key)[..size_of(key)]) }

inline fn size_of(key: Key) -> Int { Int(key[7] >> 56) }

inline fn bytes_of(key: Key) -> [u8; 64] {
  var bytes = [u8(0); 64]
  for k in 0..8 { bytes.store_le64(8 * k, key[k]) }
  bytes
}

pub type Titles {
  // By number. For the others, it's `no_key` with a start and an end in `other_bytes`, and a hash.
  keys: List<Key> = [],
  other_bytes: List<u8> = [],

  // A slot is 0 if it's empty, or else a number plus one, with bits of its hash in the rest. Their
  // count is a power of two, and at least half are empty.
  slots: List<u32> = List.filled(initial_slots, 0),
  number_mask: u32 = initial_slots - 1,
  slot_shift: Int where 0 <= it < 64 = 60,
}

pub fn Titles.new() -> Titles { Titles {} }

pub inline fn Titles.count(self) -> Size { @keys.size }

inline fn is_other(held: Key) -> Bool { held[7] == no_key[7] }

inline fn Titles.other_title(self, held: Key) -> [u8] { @other_bytes[Int(held[0])..Int(held[1])] }

inline fn Titles.hashes(self) -> List<u64> {
  @keys.map(held => if is_other(held) { held[2] } else { hash_of(held) })
}

// Passes a title's bytes to `use`.
pub inline fn Titles.with_title<R: Owned>(self, number: Int, use: fn([u8]) -> R) -> R {
  key = @keys[number]
  if is_other(key) { return use(@other_title(key)) }
  use(bytes_of(key)[..size_of(key)])
}

// Appends a title, with its quotes no longer doubled.
pub inline fn Titles.add_text(self, number: Int, edit out: List<u8>) {
  key = @keys[number]
  if is_other(key) {
    out.extend(rows.title_text(@other_title(key)))
  } else {
    out.extend(bytes_of(key))
    out.truncate(out.size - 64 + size_of(key))
  }
}

// A search starts at the beginning of a bucket, and nearly always ends inside it.
inline fn Titles.first_slot(self, hash: u64) -> Int { Int(hash >> @slot_shift) & -bucket_size }

pub inline fn Titles.prefetch_slot(self, hash: u64) { @slots.prefetch(@first_slot(hash)) }

pub inline fn Titles.prefetch_key(self, number: Int) { @keys.prefetch(number) }

pub inline fn Titles.prefetch_other_bytes(self, number: Int) {
  if @keys.get(number) is some(held) and is_other(held) {
    @other_bytes.prefetch(Int(held[0]))
    @other_bytes.prefetch(Int(held[1]) - 1)
  }
}

// The number of the title that most likely has this hash, or -1. It takes no branch.
pub inline fn Titles.guess(self, hash: u64) -> Int {
  at = @first_slot(hash)
  bucket = @slots[at..at + bucket_size]
  tag = u32.wrap(hash) & ~@number_mask

  // A slot with the same tag leaves only its number, and any other leaves more.
  var least = u32.max_value()
  for k in 0..bucket_size { least = min(least, bucket[k] ^ tag) }
  Int(least) - 1
}

pub inline fn Titles.has_at(self, number: Int, key: Key) -> Bool {
  held = @keys.get(number) else return false
  var difference: u64 = 0
  for k in 0..8 { difference |= held[k] ^ key[k] }
  difference == 0
}

inline fn Titles.search(self, hash: u64, is_wanted: fn(u32) -> Bool) -> u32? {
  var at = @first_slot(hash)
  tag = u32.wrap(hash) & ~@number_mask
  while @slots[at] != 0 {
    held = @slots[at] ^ tag
    if held <= @number_mask and is_wanted(held - 1) { return held - 1 }
    at = (at + 1) & (@slots.size - 1)
  }

  none
}

pub inline fn Titles.find_key(self, key: Key, hash: u64) -> u32? {
  @search(hash, number => @has_at(number, key))
}

pub fn Titles.find(self, title: [u8]) -> u32? {
  @search(hash_of(key_of(title)), number => @with_title(number, held => held == title))
}

// Returns the title's number, which is the next one if it's new, or none if there are too many.
pub fn Titles.add(edit self, title: [u8]) -> u32? {
  key = key_of(title)
  hash = hash_of(key)
  if is_simple(title) { return @add_key(key, hash) }
  if @find(title) is some(number) { return number }
  if @count() == max_titles { return none }

  var held = no_key
  (held[0], held[1], held[2]) = (u64(@other_bytes.size), u64(@other_bytes.size + title.size), hash)
  @other_bytes.extend(title)
  @place(u32(@count()), hash)
  @push(held)
}

// The same, for the key of a simple title.
pub inline fn Titles.add_key(edit self, key: Key, hash: u64) -> u32? {
  if @find_key(key, hash) is some(number) { return number }
  if @count() == max_titles { return none }
  @place(u32(@count()), hash)
  @push(key)
}

// Adds another table's titles, and returns their numbers here.
pub simd fn Titles.add_all(edit self, more: Titles) -> List<u32>? {
  hashes = more.hashes()
  var numbers = List<u32>.filled(hashes.size, 0)
  for i, key in more.keys {
    if hashes.get(i + 16) is some(later) { @prefetch_slot(later) }
    if hashes.get(i + 8) is some(soon) { @prefetch_key(@guess(soon)) }
    numbers[i] = try if is_other(key) {
      @add(more.other_title(key))
    } else {
      @add_key(key, hashes[i])
    }
  }

  numbers
}

inline fn Titles.push(edit self, key: Key) -> u32 {
  @keys.push(key)
  if @count() > @slots.size / 2 { @grow() }
  u32(@count() - 1)
}

inline fn Titles.place(edit self, number: u32, hash: u64) {
  var at = @first_slot(hash)
  while @slots[at] != 0 { at = (at + 1) & (@slots.size - 1) }
  @slots[at] = (u32.wrap(hash) & ~@number_mask) | (number + 1)
}

simd fn Titles.grow(edit self) {
  @slots = List.filled(4 * @slots.size, 0)
  @number_mask = u32(min(@slots.size - 1, max_titles))
  @slot_shift -= 2
  hashes = @hashes()
  for number, hash in hashes {
    if hashes.get(number + 16) is some(later) { @prefetch_slot(later) }
    @place(u32(number), hash)
  }
}

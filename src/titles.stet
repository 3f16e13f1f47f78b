// Gives each title a number.
//
// Nearly every lookup in a large table misses the cache twice, for its slot and for its title. A
// Map would wait for each miss in turn, whereas `find_all` has many under way at once.
import xxh

const max_titles = Int(u32.max_value())

const initial_slots = 16
const lookahead = 16

// Its title is bytes[start..end]. No title is blank, so a slot is empty if its end is 0.
type Slot { start: Int = 0, end: Int = 0, tag: u32 = 0, number: u32 = 0 }

pub type Titles {
  pub readonly hashes: List<u64>,  // By number.
  bytes: List<u8>,
  starts: List<Int>,  // Title n is bytes[starts[n]..starts[n + 1]].
  slots: List<Slot>,  // Their count is a power of two, and at least half are empty.
}

pub fn Titles.new() -> Titles {
  Titles { hashes: [], bytes: [], starts: [0], slots: List.filled(initial_slots, Slot {}) }
}

pub fn Titles.count(self) -> Size { @hashes.size }

pub fn Titles.title(self, number: Int) -> [u8] { @bytes[@starts[number]..@starts[number + 1]] }

// Returns the title's number, which is the next one if it's new, or none if there are too many.
pub fn Titles.add(edit self, title: [u8]) -> u32? {
  require title.size > 0

  hash = xxh.xxh64(title)
  if @find(title, hash) is some(number) { return number }
  if @count() == max_titles { return none }

  added = u32(@count())
  @hashes.push(hash)
  @bytes.extend(title)
  @starts.push(@bytes.size)
  @place(added)
  if @count() > @slots.size / 2 { @grow() }
  added
}

// Returns the number of each title that has one.
pub fn Titles.find_all(self, titles: [[u8]]) -> List<u32?> {
  hashes = titles.map(title => xxh.xxh64(title))
  List.filled_by(titles.size, i => {
    if hashes.get(i + 2 * lookahead) is some(later) { @slots.prefetch(@home(later)) }
    if hashes.get(i + lookahead) is some(soon) {
      slot = @slots[@home(soon)]
      @bytes.prefetch(slot.start)
      @bytes.prefetch(slot.end - 1)
    }

    @find(titles[i], hashes[i])
  })
}

inline fn Titles.find(self, title: [u8], hash: u64) -> u32? {
  var at = @home(hash)
  loop {
    slot = @slots[at]
    if slot.end == 0 { return none }
    if slot.tag == tag_of(hash) and @bytes[slot.start..slot.end] == title { return slot.number }
    at = (at + 1) & (@slots.size - 1)
  }
}

fn Titles.place(edit self, number: u32) {
  hash = @hashes[number]
  var at = @home(hash)
  while @slots[at].end != 0 { at = (at + 1) & (@slots.size - 1) }
  @slots[at] = Slot { start: @starts[number], end: @starts[number + 1], tag: tag_of(hash), number }
}

fn Titles.grow(edit self) {
  @slots = List.filled(2 * @slots.size, Slot {})
  for number in 0..@count() { @place(u32(number)) }
}

inline fn Titles.home(self, hash: u64) -> Int { Int(hash & u64(@slots.size - 1)) }

inline fn tag_of(hash: u64) -> u32 { u32(hash >> 32) }

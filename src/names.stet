// The text of each node's title, packed into a few lists.
import parallel
import sorted/numbers
import ./grouping { lists_each_once }

const page_bits = 12

// Sorting goes four bytes at a time, until a run is this short or its titles agree this far.
const short_run = 6
const max_depth_bytes = 96
const long_run = 1 << 14  // The runs inside one this long are shared among threads.

// Title i is bytes[starts[i]..starts[i + 1]].
type Page { bytes: List<u8> = [], starts: List<Int> = [0] }

pub type Names { pages: List<Page>, pub readonly count: Size }

// `add` appends a node's title, which has to be UTF-8.
pub inline fn Names.of(count: Size, add: pure fn(Int, edit List<u8>)) -> Names {
  pages = parallel.filled_by(count.ceil_div(1 << page_bits), number => {
    var page = Page {}
    for node in number << page_bits..min((number + 1) << page_bits, count) {
      add(node, edit page.bytes)
      page.starts.push(page.bytes.size)
    }

    page.bytes.shrink_to_fit()
    page.starts.shrink_to_fit()
    page
  })

  Names { pages, count }
}

pub inline fn Names.bytes(self, node: Int) -> [u8] {
  page = @pages[node >> page_bits]
  at = node & ((1 << page_bits) - 1)
  page.bytes[page.starts[at]..page.starts[at + 1]]
}

pub fn Names.text(self, node: Int) -> Str { @bytes(node).utf8() else panic("titles are UTF-8") }

// For a loop that will read the title of `soon`, and after it that of `later`.
pub inline fn Names.prefetch(self, soon: Int, later: Int) {
  @pages[later >> page_bits].starts.prefetch(later & ((1 << page_bits) - 1))
  bytes = @bytes(soon)
  bytes.prefetch(0)
  bytes.prefetch(bytes.size - 1)
}

// The nodes, in the byte order of their titles.
pub fn Names.alphabetical(self) -> List<u32> {
  claim lists_each_once(result, @count)

  nodes = grouping.nodes_below(@count)
  var words = nodes.map(node => u64(node))
  @sort(edit words, 0)
  words.map(word => u32.wrap(word))
}

spec fn nodes_in(words: [u64]) -> List<u32> { words.map(word => u32.wrap(word)) }

// Each word has a node in its low half. Their titles agree before `depth`, if a short one is taken
// to end in zeros.
fn Names.sort(self, edit words: [u64], depth: Size) {
  spec nodes = nodes_in(old words)
  claim is_permutation(nodes_in(words), nodes)

  if words.size <= short_run or depth >= max_depth_bytes {
    words.sort_with((a, b) => @bytes(u32.wrap(a)) < @bytes(u32.wrap(b)))
    return
  }

  last = words.size - 1
  for i in 0..words.size {
    @prefetch(u32.wrap(words[min(i + 8, last)]), u32.wrap(words[min(i + 16, last)]))
    node = u32.wrap(words[i])
    words[i] = (u64(four_bytes(@bytes(node), depth)) << 32) | u64(node)
  }

  numbers.sort_u64s(edit words)
  var bounds: List<Int> = [0]
  for i in 1..words.size {
    if words[i] >> 32 != words[i - 1] >> 32 { bounds.push(i) }
  }

  bounds.push(words.size)
  if words.size >= long_run {
    parallel.parts(edit words, bounds, (i, edit run) => {
      spec before = words
      @sort(edit run, depth + 4)
      proof sorting_a_run(before, bounds[i], bounds[i + 1], run)
    })

    return
  }

  for i in 1..bounds.size {
    invariant is_permutation(nodes_in(words), nodes)

    if bounds[i] - bounds[i - 1] > 1 { @sort(edit words[bounds[i - 1]..bounds[i]], depth + 4) }
  }
}

inline fn four_bytes(title: [u8], at: Size) -> u32 {
  title.be32(at) else u32(title[min(at, title.size)..].load_le64_padded()).swap_bytes()
}

proof fn sorting_a_run(words: [u64], start: Int, end: Int, run: [u64]) {
  require 0 <= start <= end <= words.size,
    is_permutation(nodes_in(run), nodes_in(words[start..end]))
  claim is_permutation(nodes_in(words[..start] + run + words[end..]), nodes_in(words))
}

// A weighted, undirected graph. Its nodes are titles at first, and later whole families.
//
// The nodes are divided into blocks, each of which packs its edges into one list. So threads build
// the blocks side by side, and nothing has to be joined afterward.
import parallel
import ./counting { counting_sort }
import ./grouping { Grouping }
import ./tally { Edge, Tally }

// Each link counts at both of its ends, and that total has to fit in an Int.
pub const max_total_weight = Int.max_value() / 2

const block_count_bits = 8

pub data Link { a: u32, b: u32, weight: Int }

type BlockBits = Int where 0 <= it <= 32

// The edges of a block's node i are edges[starts[i]..starts[i + 1]].
type Block { starts: List<Int> = [0], edges: List<Edge> = [], strengths: List<Int> = [] }

fn Block.add_node(edit self, edges: [Edge]) {
  @edges.extend(edges)
  @starts.push(@edges.size)
  @strengths.push(edges.sum(edge => edge.weight))
}

pub type Network {
  blocks: List<Block>,
  block_bits: BlockBits,              // A block has 2^block_bits nodes.
  pub readonly strengths: List<Int>,  // The weight of each node's edges.
  pub readonly total_strength: Int,   // Twice the weight of all links, the textbooks' 2m.
}

// Links between the same two nodes add up. Each has to join different nodes, with a weight above 0.
pub fn Network.of_links(node_count: Size, take pieces: List<List<Link>>) -> Network {
  block_bits = block_bits_for(node_count)
  block_count = node_count.ceil_div(1 << block_bits)

  // A thread can't write to another's block. So each piece first sorts its links by the block that
  // needs them, and each block then collects its own from every piece.
  var starts = List.filled_by(pieces.size, _ => List<Int>())
  parallel.each_index(pieces.size, i => {
    starts[i] = mirror_and_sort(edit pieces[i], block_bits, block_count)
  })

  Network.of_blocks(node_count, (first, end) => {
    block = first >> block_bits
    var links = List<Link>()
    for i, piece in pieces { links.extend(piece[starts[i][block]..starts[i][block + 1]]) }
    Block.of_links(first, end, links)
  })
}

// Makes each group a single node. The links inside a group become an edge from that node to itself,
// so no strength is lost, and a grouping of the new nodes has the modularity that it would have
// here.
pub fn Network.collapse(self, groups: Grouping) -> Network {
  Network.of_blocks(groups.count, (first, end) => {
    var block = Block {}, tally = Tally.new()
    for group in first..end {
      members = groups.members(group)
      tally.reset(min(members.sum(node => @edges(node).size), groups.count))
      for node in members {
        for edge in @edges(node) { tally.add(groups.group_of[edge.target], edge.weight) }
      }

      block.add_node(tally.sums)
    }

    block
  })
}

pub inline fn Network.node_count(self) -> Size { @strengths.size }

// A link is an edge at each of its ends.
pub fn Network.edge_count(self) -> Int { @blocks.sum(block => block.edges.size) }

// There's one edge for each neighbor. Their order follows the input's, so nothing may depend on it.
pub inline fn Network.edges(self, node: Int) -> [Edge] {
  block = @blocks[node >> @block_bits]
  at = node & ((1 << @block_bits) - 1)
  block.edges[block.starts[at]..block.starts[at + 1]]
}

fn block_bits_for(node_count: Size) -> BlockBits {
  max(node_count.bit_width() - block_count_bits, 1)
}

// `build` makes the block for the nodes in first..end.
inline fn Network.of_blocks(node_count: Size, build: pure fn(Int, Int) -> Block) -> Network {
  block_bits = block_bits_for(node_count)
  size = 1 << block_bits
  blocks = parallel.filled_by(node_count.ceil_div(size), i => {
    build(i * size, min((i + 1) * size, node_count))
  })

  var strengths = List<Int>()
  for block in blocks { strengths.extend(block.strengths) }
  total_strength = strengths.sum()
  Network { blocks, block_bits, strengths, total_strength }
}

// Every link's `a` is in first..end.
fn Block.of_links(first: Int, end: Int, take links: List<Link>) -> Block {
  starts = counting_sort(edit links, end - first, link => link.a - first)
  var block = Block {}, tally = Tally.new()
  block.edges.reserve(links.size)
  for i in 0..end - first {
    own = links[starts[i]..starts[i + 1]]
    tally.reset(own.size)
    for link in own { tally.add(link.b, link.weight) }
    block.add_node(tally.sums)
  }

  block
}

// Adds each link's reverse, sorts them all by the block of `a`, and returns where each block
// starts.
fn mirror_and_sort(edit links: List<Link>, block_bits: BlockBits, block_count: Int) -> List<Int> {
  links.append(links.map(link => Link { a: link.b, b: link.a, weight: link.weight }))
  counting_sort(edit links, block_count, link => Int(link.a) >> block_bits)
}

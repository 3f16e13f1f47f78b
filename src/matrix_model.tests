// The matrix model: modularity, connectedness and moves, from their definitions on a full matrix of
// weights. That's only quick enough for small networks, which this file also makes.
import ./links { Link, Links }
import ./network { Network }

pub const small_size = 12

pub type SmallNode = u32 where it < 12

// With so few nodes and weights, repeated links and ties are common.
pub data SmallLink { a: SmallNode, b: SmallNode, weight: Int where 1 <= it <= 9 }

pub fn links_of(drawn: [SmallLink]) -> List<Link> {
  drawn
    .filter(link => link.a != link.b)
    .map(link => Link { a: link.a, b: link.b, weight: link.weight })
}

pub fn network_of(size: Size, links: [Link]) -> Network {
  pieces = links.chunks(links.size / 3 + 1).map(part => {
    var piece = Links.with_room_for(part.size)
    for link in part { piece.add(link.a, link.b, link.weight) }
    piece
  })

  Network.of_links(pieces, List.filled_by(size, node => u32(node)))
}

pub fn matrix_of(size: Size, links: [Link]) -> List<List<Int>> {
  var matrix = List.filled_by(size, _ => List.filled(size, 0))
  for link in links {
    matrix[link.a][link.b] += link.weight
    matrix[link.b][link.a] += link.weight
  }

  matrix
}

// The textbook's modularity, the sum of (A[i][j] - k[i] k[j] / 2m) / 2m over the pairs that share a
// group, times (2m)^2.
pub fn score(matrix: [List<Int>], labels: [u32]) -> i128 {
  strengths = matrix.map(row => row.sum())
  total = strengths.sum()
  var sum: i128 = 0
  for i, row in matrix {
    for j, weight in row {
      if labels[i] == labels[j] {
        sum += i128(weight) * total - i128(strengths[i]) * strengths[j]
      }
    }
  }

  sum
}

// Which nodes can be reached from `start` without leaving its group.
pub fn reached_within(matrix: [List<Int>], labels: [u32], start: Int) -> List<Bool> {
  var reached = List.filled_by(matrix.size, node => node == start), waiting: List<Int> = [start]
  while waiting.pop() is some(node) {
    for other, weight in matrix[node] {
      if weight > 0 and labels[other] == labels[start] and not reached[other] {
        reached[other] = true
        waiting.push(other)
      }
    }
  }

  reached
}

// Louvain's first phase, for up to 32 sweeps. It judges each move by scoring the whole partition
// afresh.
pub fn find_groups(matrix: [List<Int>], batch_size: Int) -> List<u32> {
  var labels = List.filled_by(matrix.size, node => u32(node))
  var is_due = List.filled(matrix.size, true)
  nodes = List.filled_by(matrix.size, node => node)
  linked = nodes.filter(node => matrix[node].any(weight => weight > 0))
  for _ in 0..32 {
    if not is_due.has(true) { break }
    before = copy labels
    for batch in linked.chunks(batch_size) { labels = after_batch(matrix, labels, is_due, batch) }
    is_due = nodes.map(node => nodes.any(other => {
      matrix[node][other] > 0 and labels[other] != before[other] and labels[other] != labels[node]
    }))
  }

  labels
}

fn after_batch(matrix: [List<Int>], labels: [u32], is_due: [Bool], batch: [Int]) -> List<u32> {
  var proposed = copy labels
  for node in batch {
    if is_due[node] { proposed[node] = best_label(matrix, labels, node) }
  }

  if proposed == labels or score(matrix, proposed) > score(matrix, labels) { return proposed }
  halfway = after_batch(matrix, labels, is_due, batch[..batch.size / 2])
  after_batch(matrix, halfway, is_due, batch[batch.size / 2..])
}

fn best_label(matrix: [List<Int>], labels: [u32], node: Int) -> u32 {
  var best = copy labels
  for label in 0..matrix.size {
    if not matrix.size.any_below(other => matrix[node][other] > 0 and labels[other] == label) {
      continue
    }

    var tried = copy labels
    tried[node] = u32(label)
    if score(matrix, tried) > score(matrix, best) { best = tried }
  }

  best[node]
}

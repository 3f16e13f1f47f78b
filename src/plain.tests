// Slow, obvious versions for the tests to compare with. They work on a full matrix of weights.
import ./network { Link, Network }

pub const small_size = 12

pub type SmallNode = u32 where it < 12

// With so few nodes and weights, repeated links and ties are common.
pub data SmallLink { a: SmallNode, b: SmallNode, weight: Int where 1 <= it <= 9 }

pub fn links_of(drawn: [SmallLink]) -> List<Link> {
  drawn
    .filter(link => link.a != link.b)
    .map(link => Link { a: link.a, b: link.b, weight: link.weight })
}

pub fn network_of(size: Size, links: [Link]) -> Network {
  Network.of_links(size, links.chunks(links.size / 3 + 1).map(piece => piece.list()))
}

pub fn matrix_of(size: Size, links: [Link]) -> List<List<Int>> {
  var matrix = List.filled_by(size, _ => List.filled(size, 0))
  for link in links {
    matrix[link.a][link.b] += link.weight
    matrix[link.b][link.a] += link.weight
  }

  matrix
}

// The textbook's modularity, the sum of (A[i][j] - k[i] k[j] / 2m) / 2m over the pairs that share a
// group, times (2m)^2.
pub fn score(matrix: [List<Int>], labels: [u32]) -> i128 {
  strengths = matrix.map(row => row.sum())
  total = strengths.sum()
  var sum: i128 = 0
  for i, row in matrix {
    for j, weight in row {
      if labels[i] == labels[j] {
        sum += i128(weight) * total - i128(strengths[i]) * strengths[j]
      }
    }
  }

  sum
}

// Which nodes can be reached from `start` without leaving its group.
pub fn reached_within(matrix: [List<Int>], labels: [u32], start: Int) -> List<Bool> {
  var reached = List.filled_by(matrix.size, node => node == start), waiting: List<Int> = [start]
  while waiting.pop() is some(node) {
    for other, weight in matrix[node] {
      if weight > 0 and labels[other] == labels[start] and not reached[other] {
        reached[other] = true
        waiting.push(other)
      }
    }
  }

  reached
}

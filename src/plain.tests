// Slow, obvious versions for the tests to compare with. They work on a full matrix of weights.
import ./network { Link, Network }

pub const small_size = 12

pub type SmallNode = u32 where it < 12

// With so few nodes and weights, repeated links and ties are common.
pub data SmallLink { a: SmallNode, b: SmallNode, weight: Int where 1 <= it <= 9 }

pub fn links_of(drawn: [SmallLink]) -> List<Link> {
  drawn
    .filter(link => link.a != link.b)
    .map(link => Link { a: link.a, b: link.b, weight: link.weight })
}

pub fn network_of(size: Size, links: [Link]) -> Network {
  Network.of_links(size, links.chunks(links.size / 3 + 1).map(piece => piece.list()))
}

pub fn matrix_of(size: Size, links: [Link]) -> List<List<Int>> {
  var matrix = List.filled_by(size, _ => List.filled(size, 0))
  for link in links {
    matrix[link.a][link.b] += link.weight
    matrix[link.b][link.a] += link.weight
  }

  matrix
}

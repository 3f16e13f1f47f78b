import random
import ./links { Link }
import ./matrix_model { SmallLink, links_of, matrix_of, network_of, small_size }

fn levels_of(size: Size, links: [Link]) -> List<Level> {
  discover(network_of(size, links), List.filled_by(size, title => u32(title)), 2)
}

fn expect_the_rules(size: Size, links: [Link]) {
  matrix = matrix_of(size, links)
  levels = levels_of(size, links)
  expect levels.size.all_below(i => i == 0 or levels[i - 1].score > levels[i].score)

  var parent_of = List<u32>.filled(size, 0)
  for level in levels {
    family_of = level.families.group_of
    expect level.score == matrix_model.score(matrix, family_of)

    var order = List<(u32, Int, Int)>()
    for family in 0..level.families.count {
      first = family_of.find(u32(family)) else panic("a family is empty")
      is_member = family_of.map(other => other == family)
      expect matrix_model.reached_within(matrix, family_of, first) == is_member
      expect size.all_below(title => not is_member[title] or parent_of[title] == parent_of[first])
      order.push((parent_of[first], -is_member.count(member => member), first))
    }

    expect order.is_sorted()
    parent_of = family_of
  }
}

fn sparse_links(seed: Int, size: Size) -> List<Link> {
  var rng = random.new(seed)
  List.filled_by(size * 3 / 2, _ => {
    a = rng.below(1 + rng.below(size))
    Link { a: u32(a), b: u32((a + 1 + rng.below(size - 1)) % size), weight: 1 << rng.below(6) }
  })
}

test "families are connected, nested and in order, and broader levels score higher" (
  drawn: List<SmallLink>,
) {
  expect_the_rules(small_size, links_of(drawn))
}

test "families keep their rules with several levels, and several titles in a batch" (seed: u32) {
  expect_the_rules(140, sparse_links(seed, 140))
}

test "a ring of cliques comes apart into its cliques" {
  var links = List<Link>()
  for a in 0..40 {
    for b in a + 1..a / 5 * 5 + 5 { links.push(Link { a: u32(a), b: u32(b), weight: 1 }) }
    if a % 5 == 4 {
      links.push(Link { a: u32(a), b: u32((a + 1) % 40), weight: 1 })
    }
  }

  expect levels_of(40, links)[0].families.group_of == List.filled_by(40, title => u32(title / 5))
}

test "a group is split when the title that held it together leaves" {
  // The chains 2-0-hub and 3-1-hub gather around the hub, which then leaves them for 5 and 6.
  hub: u32 = 4
  rows: List<(u32, u32, Int)> = [
    (0, hub, 30),
    (1, hub, 30),
    (2, 0, 20),
    (3, 1, 20),
    (hub, 5, 50),
    (hub, 6, 50),
    (5, 6, 200),
    (7, 8, 900),
  ]
  links = rows.map(((a, b, weight)) => Link { a, b, weight })
  moved = moves.find_groups(network_of(9, links), 1)
  expect moved[0] == moved[1] and moved[0] != moved[hub]
  expect_the_rules(9, links)
}

import ./batch { Batch }
import ./links { Link }
import ./partition { Proposal }
import ./matrix_model { network_of }

test "the slack is never less than what a group's strength can be worth" (
  strength: u64,
  limit: u64,
  rest: u64,
) {
  (own, strongest) = (Int(strength >> 3), Int(limit >> 3))
  total = own + strongest + Int(rest >> 3) + 1
  expect Slack.new(strongest, total).of(own) >= i128(own) * strongest / total
}

test "a lead shrinks as neighbors move, and as groups grow" {
  links = [
    Link { a: 0, b: 1, weight: 100 },
    Link { a: 2, b: 3, weight: 100 },
    Link { a: 2, b: 4, weight: 1 },
  ]
  network = network_of(5, links)
  var partition = Partition.new(network), leads = Leads.new(network, partition, 99)
  leads.record(2, 5)
  leads.allow_for(network, [Move { node: 4, from: 4, to: 2, added: 1 }])
  expect leads.marks[2] == 3

  // The limit goes from 126 of 402 to 250, so a strength of 101 has a slack of 62 in place of 31.
  nodes: List<u32> = [0]
  batch = Batch.of(nodes)
  var proposal = Proposal.new()
  proposal.add(
    Move { node: 0, from: 0, to: 1, added: 100 },
    network,
    proof_only(partition.group_of),
    batch,
  )
  expect partition.commit(network, batch, [proposal])
  leads.record(2, 40)
  leads.allow_for_strengths(network, partition)
  expect leads.marks[2] == 9
}

// Why the rules that hold for one round's nodes hold for the titles too.
part of families

// `first` has each title's narrowest group.
spec fn Round.is_right(self, network: Network, first: [u32]) -> Bool {
  family_of = merged(first, @group_of)
  are_connected(network, family_of) and @score == score_of(network, family_of)
}

spec fn are_nested(rounds: [Round]) -> Bool {
  every later in 0..rounds.size {
    every earlier in 0..later { nests_in(rounds[earlier].group_of, rounds[later].group_of) }
  }
}

spec fn renumbers(numbers: [u32], round: Round) -> Bool {
  is_numbering(numbers, round.count) and have_same_groups(numbers, round.group_of)
}

spec fn stands_for(collapsed: Network, network: Network, family_of: [u32]) -> Bool {
  are_connected(network, family_of)
    and carries_connections(collapsed, network, family_of)
    and carries_scores(collapsed, network, family_of)
}

proof fn collapsing_once(collapsed: Network, network: Network, groups: Grouping) {
  require groups.group_of.size == network.node_count(), collapsed.node_count() == groups.count
  require collapsed.is_collapse_of(network, groups.group_of),
    are_connected(network, groups.group_of)
  claim stands_for(collapsed, network, groups.group_of)

  connected.collapsing_carries_connections(collapsed, network, groups)
  modularity.collapsing_carries_scores(collapsed, network, groups.group_of)
}

proof fn collapsing_again(
  twice: Network,
  once: Network,
  network: Network,
  first: [u32],
  group_of: [u32],
  groups: Grouping,
) {
  spec family_of = merged(first, group_of)

  require is_numbering(first, group_of.size), is_numbering(group_of, once.node_count())
  require groups.group_of.size == once.node_count(), twice.node_count() == groups.count
  require twice.is_collapse_of(once, groups.group_of), are_connected(once, groups.group_of)
  require stands_for(once, network, family_of)

  claim stands_for(twice, network, merged(first, merged(group_of, groups.group_of)))

  collapsing_once(twice, once, groups)
  connected.connections_carry_on(twice, once, network, family_of, groups.group_of)
  modularity.scores_carry_on(twice, once, network, family_of, groups.group_of)
  prove merged(first, merged(group_of, groups.group_of)) == merged(family_of, groups.group_of)
}

proof fn numbering_keeps_the_rules(
  network: Network,
  first: [u32],
  rounds: [Round],
  numberings: [List<u32>],
  levels: [Level],
) {
  spec last = rounds.size - 1

  require numberings.size == rounds.size, levels.size == rounds.size, are_nested(rounds)
  require every at, round in rounds {
    is_numbering(first, round.group_of.size)
      and round.is_right(network, first)
      and renumbers(numberings[at], round)
  }

  require every depth, level in levels {
    level.families.group_of == merged(first, numberings[last - depth])
      and level.score == rounds[last - depth].score
  }

  claim every depth, level in levels {
    every broader in 0..depth {
      nests_in(level.families.group_of, levels[broader].families.group_of)
    }
  } by {
    (earlier, later) = (last - depth, last - broader)
    prove nests_in(numberings[earlier], numberings[later])
  }

  claim every depth, level in levels {
    are_connected(network, level.families.group_of)
      and level.score == score_of(network, level.families.group_of)
  } by {
    round = rounds[last - depth]
    connected.renaming_keeps_connected(
      network,
      merged(first, round.group_of),
      level.families.group_of,
    )
    modularity.renaming_keeps_the_score(
      network,
      merged(first, round.group_of),
      level.families.group_of,
    )
  }
}

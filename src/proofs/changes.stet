// What a title's change is, by plain counting, and what follows from that.
//
// `today` and `earlier` have a family for each title that both periods have.
part of changes

spec fn are_together(family_of: [u32], a: Int, b: Int) -> Bool {
  family_of.get(a) == family_of.get(b)
}

spec fn family_size(family_of: [u32], title: Int) -> Int {
  range_list(0, family_of.size).count(other => are_together(family_of, title, other))
}

// How many titles this one's two families have in common.
spec fn shared_size(today: [u32], earlier: [u32], title: Int) -> Int {
  range_list(0, today.size)
    .count(other => are_together(today, title, other) and are_together(earlier, title, other))
}

pub spec fn plain_change(today: [u32], earlier: [u32], title: Int) -> Change {
  is_most_of_today = shared_size(today, earlier, title) > family_size(today, title) / 2
  is_most_of_earlier = shared_size(today, earlier, title) > family_size(earlier, title) / 2
  if is_most_of_today and is_most_of_earlier { return :stayed }
  if is_most_of_today { :split } else if is_most_of_earlier { :merged } else { :moved }
}

pub spec fn stayed_count(today: [u32], earlier: [u32]) -> Int {
  range_list(0, today.size).count(title => plain_change(today, earlier, title) == :stayed)
}

// No level has more titles that stayed, and none that ties is nearer, or as near and lower.
pub spec fn is_best(stayed: [Int], depth: Int, best: Int) -> Bool {
  0 <= best < stayed.size and every other, count in stayed {
    (near, far) = ((best - depth).abs(), (other - depth).abs())
    count < stayed[best]
      or (count == stayed[best] and (near < far or (near == far and best <= other)))
  }
}

proof fn members_are_counted(members: [u32], today: [u32], earlier: [u32], title: Int) {
  require today.size == earlier.size, 0 <= title < today.size
  require are_members(members, today, today[title])
  claim family_size(today, title) == members.size
  claim shared_size(today, earlier, title) == count_in(members, earlier, earlier[title])

  source = earlier[title]
  sum_of_members(members, today, today[title], _ => 1)
  sum_of_members(members, today, today[title], other => Int(is_in(earlier, other, source)))
}

// What the families are called doesn't matter.
pub proof fn renaming_changes_nothing(today: [u32], earlier: [u32], now: [u32], before: [u32]) {
  require today.size == earlier.size,
    have_same_groups(now, today),
    have_same_groups(before, earlier)
  claim every title in 0..today.size {
    plain_change(now, before, title) == plain_change(today, earlier, title)
  } by {
    prove family_size(now, title) == family_size(today, title)
    prove family_size(before, title) == family_size(earlier, title)
  }

  claim stayed_count(now, before) == stayed_count(today, earlier)
}

// Two parts of a family that are each more than half of it have a title in common.
pub proof fn a_family_has_one_majority(today: [u32], earlier: [u32], a: Int, b: Int) {
  require today.size == earlier.size, 0 <= a < today.size, 0 <= b < today.size

  spec of_a = plain_change(today, earlier, a)
  spec of_b = plain_change(today, earlier, b)
  claim if today[a] == today[b] and of_a is :stayed | :split and of_b is :stayed | :split {
    earlier[a] == earlier[b] and of_a == of_b
  }

  claim if earlier[a] == earlier[b] and of_a == :stayed and of_b == :stayed { today[a] == today[b] }

  if today[a] == today[b] and earlier[a] == earlier[b] {
    prove shared_size(today, earlier, a) == shared_size(today, earlier, b)
    prove family_size(today, a) == family_size(today, b)
    prove family_size(earlier, a) == family_size(earlier, b)
  } else if today[a] == today[b] {
    prove family_size(today, a) == family_size(today, b)
    prove shared_size(today, earlier, a) + shared_size(today, earlier, b) <= family_size(today, a)
  } else if earlier[a] == earlier[b] {
    prove family_size(earlier, a) == family_size(earlier, b)
    prove shared_size(today, earlier, a) + shared_size(today, earlier, b) <= family_size(earlier, a)
  }
}

// If an earlier level has today's families, every title has stayed at any level that's as good.
pub proof fn the_same_families_stay(today: [u32], same: [u32], best: [u32]) {
  require have_same_groups(today, same), stayed_count(today, best) >= stayed_count(today, same)
  claim every title in 0..today.size { plain_change(today, best, title) == :stayed }

  prove every title in 0..today.size { plain_change(today, same, title) == :stayed }
}

// Why the fates of one level account for every title of both periods.
part of comparison

// The family of each title that both periods have, today and earlier.
spec fn common_today(roster: Roster, family_of: [u32]) -> List<u32> {
  roster.common.map(title => family_of.get(title.node) else 0)
}

spec fn common_earlier(roster: Roster, numbers: [Number]) -> List<u32> {
  roster.common.map(title => u32(numbers.get(title.row) else 1))
}

spec fn stayed_counts(
  roster: Roster,
  family_of: [u32],
  earlier_levels: [List<Number>],
) -> List<Int> {
  earlier_levels.map(
    numbers => stayed_count(common_today(roster, family_of), common_earlier(roster, numbers))
  )
}

spec fn ComparedLevel.is_right(
  self,
  roster: Roster,
  family_of: [u32],
  depth: Int,
  earlier_levels: [List<Number>],
) -> Bool {
  changes.is_best(stayed_counts(roster, family_of, earlier_levels), depth, @earlier_depth)
    and are_fates_of(@fates, roster, family_of, earlier_levels[@earlier_depth])
    and add_up(@fates, family_of, earlier_levels[@earlier_depth])
}

spec fn is_origin(origin: Origin, fates: [Fate], family: Int) -> Bool {
  match origin {
    :was(source) => any fate in fates {
      fate.leads_to(family) and fate.change == :stayed and fate.earlier_family == source
    }
    :split_from(source) => any fate in fates {
      fate.leads_to(family) and fate.change == :split and fate.earlier_family == source
    }
    :newly_formed => every fate in fates {
      if fate.leads_to(family) { fate.change is not :stayed | :split }
    }
  }
}

spec fn Fate.leads_to(self, family: Int) -> Bool {
  @earlier_family is not none and @family is some(own) and own == family
}

// Each family has as many fates as it has titles.
spec fn add_up(fates: [Fate], family_of: [u32], numbers: [Number]) -> Bool {
  every number: Number {
    fates.count(fate => fate.family == number) == family_of.count(family => family + 1 == number)
      and fates.count(fate => fate.earlier_family == number)
        == numbers.count(each => each == number)
  }
}

// Each title has its own two families, and the change that plain counting gives it.
spec fn are_fates_of(fates: [Fate], roster: Roster, family_of: [u32], numbers: [Number]) -> Bool {
  (today, earlier) = (common_today(roster, family_of), common_earlier(roster, numbers))
  (first_new, first_gone) = (roster.common.size, roster.common.size + roster.new_nodes.size)
  fates.size == first_gone + roster.gone_rows.size and every i, fate in fates {
    if i < first_new {
      fate.change == changes.plain_change(today, earlier, i)
        and fate.family is some(family)
        and family - 1 == today[i]
        and fate.earlier_family is some(source)
        and source == earlier[i]
    } else if i < first_gone {
      fate.change == :new
        and fate.earlier_family is none
        and fate.family is some(family)
        and family_of.get(roster.new_nodes[i - first_new]) is some(own)
        and family - 1 == own
    } else {
      fate.change == :gone
        and fate.family is none
        and fate.earlier_family == numbers.get(roster.gone_rows[i - first_gone])
    }
  }
}

// A family comes from one earlier family at most, and an earlier one lives on in one at most.
spec fn have_one_origin(fates: [Fate]) -> Bool {
  every a in fates {
    every b in fates { agree(a, b) }
  }
}

spec fn agree(a: Fate, b: Fate) -> Bool {
  if a.change is not :stayed | :split or b.change is not :stayed | :split { return true }
  if a.family == b.family { return a == b }
  a.change == :split or b.change == :split or a.earlier_family != b.earlier_family
}

proof fn fates_agree(fates: [Fate], roster: Roster, family_of: [u32], numbers: [Number]) {
  require are_fates_of(fates, roster, family_of, numbers)
  claim have_one_origin(fates)

  (today, earlier) = (common_today(roster, family_of), common_earlier(roster, numbers))
  prove every a in 0..today.size {
    every b in 0..today.size { agree(fates[a], fates[b]) }
  } by {
    changes.a_family_has_one_majority(today, earlier, a, b)
  }
}

proof fn fates_add_up(fates: [Fate], roster: Roster, family_of: [u32], numbers: [Number]) {
  require are_fates_of(fates, roster, family_of, numbers)
  require roster.has_each_once(family_of.size, numbers.size)
  claim add_up(fates, family_of, numbers)

  (first_new, first_gone) = (roster.common.size, roster.nodes().size)
  prove every number: Number {
    fates.count(fate => fate.family == number) == family_of.count(family => family + 1 == number)
  } by {
    counted_once(
      fates[..first_gone].map(fate => fate.family == number),
      roster.nodes(),
      family_of.map(family => family + 1 == number),
    )
    prove fates[first_gone..].count(fate => fate.family == number) == 0
  }

  prove every number: Number {
    fates.count(fate => fate.earlier_family == number) == numbers.count(each => each == number)
  } by {
    counted_once(
      (fates[..first_new] + fates[first_gone..]).map(fate => fate.earlier_family == number),
      roster.rows(),
      numbers.map(each => each == number),
    )
    prove fates[first_new..first_gone].count(fate => fate.earlier_family == number) == 0
    prove fates == fates[..first_new] + fates[first_new..first_gone] + fates[first_gone..]
  }
}

// `picked` has each of `marks`, in the order of `places`.
proof fn counted_once(picked: [Bool], places: [Int], marks: [Bool]) {
  require is_permutation(places, range_list(0, marks.size))
  require picked.size == places.size, every i, place in places { marks.get(place) == picked[i] }
  claim picked.count(mark => mark) == marks.count(mark => mark)

  permutation_sum(places, range_list(0, marks.size), place => Int(marks.get(place) == true))
  prove picked == places.map(place => marks.get(place) == true)
}

proof fn flows_add_up(flows: [Flow], fates: [Fate], is_wanted: fn(Fate) -> Bool) {
  require every fate in fates { flows.count(flow => flow.fate == fate) == 1 }
  require every flow in flows { flow.titles == fates.count(fate => fate == flow.fate) }
  claim flows.sum(flow => if is_wanted(flow.fate) { flow.titles } else { 0 })
    == fates.count(is_wanted)

  sum_by_rows_or_columns(
    flows,
    fates,
    (flow, fate) => Int(fate == flow.fate and is_wanted(fate)),
    flow => if is_wanted(flow.fate) { flow.titles } else { 0 },
    fate => Int(is_wanted(fate)),
  )
}

// If some earlier level groups the common titles as today's does, all of them have stayed.
pub proof fn unchanged_families_stay(
  level: ComparedLevel,
  roster: Roster,
  family_of: [u32],
  depth: Int,
  earlier_levels: [List<Number>],
  same: Int,
) {
  spec today = common_today(roster, family_of)

  require level.is_right(roster, family_of, depth, earlier_levels)
  require 0 <= same < earlier_levels.size,
    have_same_groups(today, common_earlier(roster, earlier_levels[same]))

  claim every i in 0..roster.common.size { level.fates[i].change == :stayed }

  best = common_earlier(roster, earlier_levels[level.earlier_depth])
  changes.the_same_families_stay(today, common_earlier(roster, earlier_levels[same]), best)
}

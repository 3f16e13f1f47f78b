// Compares each of today's levels with the earlier level that's most like it.
part proofs/comparison

import parallel
import ./changes { Change, stayed_count }
import ./earlier { Earlier, Number }
import ./families { Level }
import ./grouping { Grouping, have_same_groups }
import ./names { Names }
import ./roster { Roster }

// What became of one title at one level. A new title has no earlier family, and a gone one has none
// today.
pub data Fate { family: Number?, earlier_family: Number?, change: Change }

pub data Flow { fate: Fate, titles: Int }

pub type ComparedLevel {
  pub readonly earlier_depth: Int,
  pub readonly fates: List<Fate>,  // One for each title of the roster.
}
  claim have_one_origin(@fates)

pub data Comparison { roster: Roster, levels: List<ComparedLevel> }

pub fn Comparison.of(titles: Names, levels: [Level], earlier: Earlier) -> Comparison {
  require every level in levels { level.families.group_of.size == titles.count }
  claim result.roster.has_each_once(titles.count, earlier.titles.size)
  claim result.levels.size == levels.size and every depth, level in result.levels {
    level.is_right(result.roster, levels[depth].families.group_of, depth, earlier.levels)
  }

  roster = Roster.of(titles, earlier.titles)
  candidates = parallel.map(earlier.levels, numbers => earlier_groups(roster, numbers))
  compared = parallel.filled_by(levels.size, depth => {
    ComparedLevel.of(roster, levels[depth].families.group_of, depth, earlier.levels, candidates)
  })

  Comparison { roster, levels: compared }
}

fn earlier_groups(roster: Roster, numbers: [Number]) -> Grouping {
  claim have_same_groups(result.group_of, common_earlier(roster, numbers))

  changes.grouped(roster.common.map(title => u32(numbers[title.row])))
}

// `candidates` has each earlier level's families, among the common titles.
fn ComparedLevel.of(
  roster: Roster,
  family_of: [u32],
  depth: Size,
  earlier_levels: [List<Number>],
  candidates: [Grouping],
) -> ComparedLevel {
  proved require candidates.size == earlier_levels.size and every i, numbers in earlier_levels {
    roster.has_each_once(family_of.size, numbers.size)
      and have_same_groups(candidates[i].group_of, common_earlier(roster, numbers))
  }

  claim result.is_right(roster, family_of, depth, earlier_levels)

  today = changes.grouped(roster.common.map(title => family_of[title.node]))
  earlier_depth = changes.best_match(today, depth, candidates)
  prove every i in 0..earlier_levels.size {
    stayed_count(today.group_of, candidates[i].group_of)
      == stayed_counts(roster, family_of, earlier_levels)[i]
  } by {
    changes.renaming_changes_nothing(
      common_today(roster, family_of),
      common_earlier(roster, earlier_levels[i]),
      today.group_of,
      candidates[i].group_of,
    )
  }

  numbers = earlier_levels[earlier_depth][..]
  proof changes.renaming_changes_nothing(
    common_today(roster, family_of),
    common_earlier(roster, numbers),
    today.group_of,
    candidates[earlier_depth].group_of,
  )
  fates = fates_of(roster, family_of, numbers, changes.between(today, candidates[earlier_depth]))
  proof fates_add_up(fates, roster, family_of, numbers)
  proof fates_agree(fates, roster, family_of, numbers)
  ComparedLevel { earlier_depth, fates }
}

// `found` has the change of each common title.
fn fates_of(roster: Roster, family_of: [u32], numbers: [Number], found: [Change]) -> List<Fate> {
  proved require every i, change in found {
    change
      == changes.plain_change(common_today(roster, family_of), common_earlier(roster, numbers), i)
  }

  claim are_fates_of(result, roster, family_of, numbers)

  common = List.filled_by(roster.common.size, i => Fate {
    family: number_of(family_of[roster.common[i].node]),
    earlier_family: numbers[roster.common[i].row],
    change: found[i],
  })

  new = roster.new_nodes.map(node => Fate {
    family: number_of(family_of[node]),
    earlier_family: none,
    change: :new,
  })

  gone =
    roster.gone_rows.map(row => Fate { family: none, earlier_family: numbers[row], change: :gone })

  common + new + gone
}

fn number_of(family: u32) -> Number { family + 1 }

// In order of family and then of earlier family, with none last.
pub fn ComparedLevel.flows(self) -> List<Flow> {
  // Every title is counted in exactly one flow, and no flow is empty.
  claim every fate in @fates { result.count(flow => flow.fate == fate) == 1 }
  claim every flow in result {
    0 < flow.titles and flow.titles == @fates.count(fate => fate == flow.fate)
  }

  // So the flows add up to as many titles for each family as the fates do.
  claim every number: Number {
    result.sum(flow => if flow.fate.family == number { flow.titles } else { 0 })
        == @fates.count(fate => fate.family == number)
      and result.sum(flow => if flow.fate.earlier_family == number { flow.titles } else { 0 })
        == @fates.count(fate => fate.earlier_family == number)
  } by {
    flows_add_up(result, @fates, fate => fate.family == number)
    flows_add_up(result, @fates, fate => fate.earlier_family == number)
  }

  var counts = Map<Fate, Int>()
  for at, fate in @fates {
    invariant every key: Fate {
      (counts.get(key) else 0) == @fates[..at].count(each => each == key)
    }

    counts.increment(fate)
  }

  var flows = counts.map((fate, titles) => Flow { fate, titles })
  flows.sort_by_int(flow => rank(flow.fate.earlier_family))
  flows.sort_by_int(flow => rank(flow.fate.family))
  flows
}

fn rank(family: Number?) -> Int {
  if family is some(number) { number } else { 1 << 32 }
}

pub type Origin = was(Number) | split_from(Number) | newly_formed

// Where each of today's families came from.
pub fn ComparedLevel.origins(self, family_count: Size) -> List<Origin> {
  claim result.size == family_count
    and every family, origin in result { is_origin(origin, @fates, family + 1) }

  // No earlier family lives on in two of today's.
  claim every a, origin in result {
    every b in 0..a {
      if origin is :was(_) { result[b] != origin }
    }
  }

  var origins = List.filled(family_count, Origin.newly_formed)
  for fate in @fates {
    (some(family), some(source)) = (fate.family, fate.earlier_family) else continue
    if fate.change == :stayed { origins[family - 1] = :was(source) }
    if fate.change == :split { origins[family - 1] = :split_from(source) }
  }

  origins
}

// Compares each of today's levels with the earlier level that's most like it.
import parallel
import ./changes { Change }
import ./earlier { Earlier, Number }
import ./families { Level }
import ./names { Names }
import ./roster { Roster }

// What became of one title at one level. A new title has no earlier family, and a gone one has none
// today.
pub data Fate { family: Number?, earlier_family: Number?, change: Change }

pub data Flow { fate: Fate, titles: Int }

// `fates` has one for each title of the roster.
pub data ComparedLevel { earlier_depth: Int, fates: List<Fate> }

pub data Comparison { roster: Roster, levels: List<ComparedLevel> }

pub fn Comparison.of(titles: Names, levels: [Level], before: Earlier) -> Comparison {
  roster = Roster.of(titles, before.titles)
  candidates = parallel.map(
    before.levels,
    numbers => changes.grouped(roster.common.map(title => u32(numbers[title.row]))),
  )

  compared = parallel.filled_by(levels.size, depth => {
    family_of = levels[depth].families.group_of[..]
    today = changes.grouped(roster.common.map(title => family_of[title.node]))
    earlier_depth = changes.best_match(today, depth, candidates)
    found = changes.between(today, candidates[earlier_depth])
    fates = fates_of(roster, family_of, before.levels[earlier_depth], found)
    ComparedLevel { earlier_depth, fates }
  })

  Comparison { roster, levels: compared }
}

// `found` has the change of each common title.
fn fates_of(roster: Roster, family_of: [u32], numbers: [Number], found: [Change]) -> List<Fate> {
  common = List.filled_by(roster.common.size, i => Fate {
    family: number_of(family_of[roster.common[i].node]),
    earlier_family: numbers[roster.common[i].row],
    change: found[i],
  })

  new = roster.new_nodes.map(node => Fate {
    family: number_of(family_of[node]),
    earlier_family: none,
    change: :new,
  })

  gone =
    roster.gone_rows.map(row => Fate { family: none, earlier_family: numbers[row], change: :gone })

  common + new + gone
}

fn number_of(family: u32) -> Number { family + 1 }

// In order of family and then of earlier family, with none last.
pub fn ComparedLevel.flows(self) -> List<Flow> {
  var counts = Map<Fate, Int>()
  for fate in @fates { counts.increment(fate) }

  var flows = counts.map((fate, titles) => Flow { fate, titles })
  flows.sort_by_int(flow => rank(flow.fate.earlier_family))
  flows.sort_by_int(flow => rank(flow.fate.family))
  flows
}

fn rank(family: Number?) -> Int {
  if family is some(number) { number } else { 1 << 32 }
}

pub type Origin = was(Number) | split_from(Number) | newly_formed

// Where each of today's families came from.
pub fn ComparedLevel.origins(self, family_count: Size) -> List<Origin> {
  var origins = List.filled(family_count, Origin.newly_formed)
  for fate in @fates {
    (some(family), some(source)) = (fate.family, fate.earlier_family) else continue
    if fate.change == :stayed { origins[family - 1] = :was(source) }
    if fate.change == :split { origins[family - 1] = :split_from(source) }
  }

  origins
}

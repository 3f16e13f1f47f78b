// Pairs today's titles with those of the earlier table.
import parallel
import ./names { Names }

// A title's node in today's network, and its row in the earlier table.
pub data Common { node: Int, row: Int }

// Every title of either period. A list with an item for each has them in this order.
pub data Roster { common: List<Common>, new_nodes: List<Int>, gone_rows: List<Int> }

pub fn Roster.of(today: Names, earlier: Set<Text>) -> Roster {
  row_of = parallel.filled_by(today.count, node => earlier.position(today.text(node)))
  Roster.of_rows(row_of, earlier.size)
}

fn Roster.of_rows(row_of: [Int?], row_count: Size) -> Roster {
  var common = List<Common>(), new_nodes = List<Int>(), is_gone = List.filled(row_count, true)
  for node, found in row_of {
    if found is some(row) {
      if not replace(edit is_gone[row], false) { panic("today's titles all differ") }
      common.push(Common { node, row })
    } else {
      new_nodes.push(node)
    }
  }

  gone_rows = List.filled_by(row_count, row => row).filter(row => is_gone[row])
  Roster { common, new_nodes, gone_rows }
}

// The text of each title, from the two that the roster was made of.
pub fn Roster.names(self, today: Names, earlier: Set<Text>) -> Names {
  nodes = @common.map(title => title.node) + @new_nodes
  Names.of(nodes.size + @gone_rows.size, (title, edit bytes) => {
    if title < nodes.size {
      bytes.extend(today.bytes(nodes[title]))
    } else {
      bytes.extend(earlier.key_at(@gone_rows[title - nodes.size]))
    }
  })
}

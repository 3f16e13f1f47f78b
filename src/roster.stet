// Pairs today's titles with those of the earlier table.
import parallel
import ./names { Names }

// A title's node in today's network, and its row in the earlier table.
pub data Common { node: Int, row: Int }

// Every title of either period. A list with an item for each has them in this order.
pub data Roster { common: List<Common>, new_nodes: List<Int>, gone_rows: List<Int> }

pub spec fn Roster.nodes(self) -> List<Int> { @common.map(title => title.node) + @new_nodes }
pub spec fn Roster.rows(self) -> List<Int> { @common.map(title => title.row) + @gone_rows }

pub spec fn Roster.has_each_once(self, node_count: Int, row_count: Int) -> Bool {
  is_permutation(@nodes(), range_list(0, node_count))
    and is_permutation(@rows(), range_list(0, row_count))
}

pub fn Roster.of(today: Names, earlier: Set<Text>) -> Roster {
  claim result.has_each_once(today.count, earlier.size)

  row_of = parallel.filled_by(today.count, node => earlier.position(today.text(node)))
  Roster.of_rows(row_of, earlier.size)
}

fn Roster.of_rows(row_of: [Int?], row_count: Size) -> Roster {
  claim result.has_each_once(row_of.size, row_count)

  var common = List<Common>(), new_nodes = List<Int>(), is_gone = List.filled(row_count, true)
  for node, found in row_of {
    invariant is_permutation(common.map(title => title.node) + new_nodes, range_list(0, node))
    invariant is_gone.size == row_count and every row: Int {
      common.map(title => title.row).count_of(row) == Int(is_gone.get(row) == false)
    }

    if found is some(row) {
      if not replace(edit is_gone[row], false) { panic("today's titles all differ") }
      common.push(Common { node, row })
    } else {
      new_nodes.push(node)
    }
  }

  var gone_rows = List<Int>()
  for row in 0..row_count {
    invariant every done: Int {
      gone_rows.count_of(done) == Int(done < row and is_gone.get(done) == true)
    }

    if is_gone[row] { gone_rows.push(row) }
  }

  prove every row: Int {
    range_list(0, row_count).count_of(row) == Int(0 <= row < row_count)
  }

  Roster { common, new_nodes, gone_rows }
}

// The text of each title, from the two that the roster was made of.
pub fn Roster.names(self, today: Names, earlier: Set<Text>) -> Names {
  nodes = @common.map(title => title.node) + @new_nodes
  Names.of(nodes.size + @gone_rows.size, (title, edit bytes) => {
    if title < nodes.size {
      bytes.extend(today.bytes(nodes[title]))
    } else {
      bytes.extend(earlier.key_at(@gone_rows[title - nodes.size]))
    }
  })
}

// The program model: the whole program, with Maps, one thread and no shortcuts. The real one has to
// print exactly what this does. They share only the reader of a single row.
import csv
import printf
import unicode
import xxh
import ./comparison_model { Compared, Period }
import ./rows { Rows }

// What's trimmed from a cell.
pub const white_space = "\t\n\u{b}\u{c}\r \u{85}\u{a0}\u{1680}\u{2000}\u{2001}\u{2002}\u{2003}"
  + "\u{2004}\u{2005}\u{2006}\u{2007}\u{2008}\u{2009}\u{200a}\u{2028}\u{2029}\u{202f}\u{205f}\u{3000}"

// Each node's weight to each of its neighbors.
pub type Graph = List<Map<Int, Int>>

pub data Market { titles: List<Text>, graph: Graph, ignored_links: Int }
pub data Level { family_of: List<Int>, count: Int, score: i128 }
pub data Bridge { title: Int, family: Int, other_family: Int, weight: Int }

// The text has no header.
pub fn load(text: [u8], min_shared: Int = 1) -> Market {
  var reader = Rows.new(text), found = List<rows.Row>(), seen = Set<List<u8>>()
  while reader.has_more() { found.push(reader.read_row()) }
  for row in found { seen.extend([row.a.list(), row.b.list()]) }

  titles = seen.keys().sorted().sorted_by(title => xxh.xxh64(title))
  var node_of = Map<List<u8>, Int>(), graph = List.filled(titles.size, Map<Int, Int>())
  for node, title in titles { node_of[title] = node }
  for row in found {
    a = node_of.get(row.a) else panic("every title has a node")
    b = node_of.get(row.b) else panic("every title has a node")
    if a == b or row.shared_applicants == 0 { continue }
    graph[a].get_or_insert(b, 0) += row.shared_applicants
    graph[b].get_or_insert(a, 0) += row.shared_applicants
  }

  ignored_links = graph.sum(edges => edges.count((_, shared) => shared < min_shared)) / 2
  for edit edges in graph { edges.retain((_, shared) => shared >= min_shared) }
  Market { titles: titles.map(title => rows.title_text(title)), graph, ignored_links }
}

fn numbers_below(count: Int) -> List<Int> { List.filled_by(count, i => i) }

fn strength(graph: Graph, node: Int) -> Int { graph[node].values().sum() }

fn group_strengths(strengths: [Int], labels: [Int]) -> List<Int> {
  var sums = List.filled(labels.size, 0)
  for node, label in labels { sums[label] += strengths[node] }
  sums
}

fn score(graph: Graph, strengths: [Int], labels: [Int]) -> i128 {
  var inside: i128 = 0
  for node, edges in graph {
    for other, weight in edges {
      if labels[other] == labels[node] { inside += weight }
    }
  }

  inside * strengths.sum() - group_strengths(strengths, labels).sum(sum => i128(sum) * sum)
}

type Search { graph: read Graph, strengths: List<Int>, labels: List<Int>, is_due: List<Bool> }

fn Search.best_label(self, node: Int, sums: [Int], total: i128) -> Int {
  own = @labels[node]
  var weights = Map.of_pairs([(own, 0)])
  for other, weight in @graph[node] {
    if other != node { weights.get_or_insert(@labels[other], 0) += weight }
  }

  options = weights.map((label, weight) => {
    others = if label == own { sums[label] - @strengths[node] } else { sums[label] }
    (i128(@strengths[node]) * others - total * weight, label != own, label)
  })

  (options.min() else panic("a node can stay where it is")).2
}

fn Search.run_batch(edit self, batch: [Int]) {
  if not batch.any(node => @is_due[node]) { return }
  sums = group_strengths(@strengths, @labels)
  total = @strengths.sum()
  var proposed = copy @labels
  for node in batch {
    if @is_due[node] { proposed[node] = @best_label(node, sums, total) }
  }

  if proposed == @labels { return }
  if score(@graph, @strengths, proposed) > score(@graph, @strengths, @labels) {
    @labels = proposed
  } else {
    @run_batch(batch[..batch.size / 2])
    @run_batch(batch[batch.size / 2..])
  }
}

fn linked_nodes(graph: Graph) -> List<Int> {
  numbers_below(graph.size).filter(node => not graph[node].is_empty())
}

// Louvain's first phase.
pub fn find_groups(graph: Graph, batch_size: Int) -> List<Int> {
  nodes = numbers_below(graph.size)
  strengths = nodes.map(node => strength(graph, node))
  var search = Search { graph, strengths, labels: nodes, is_due: List.filled(graph.size, true) }
  for _ in 0..32 {
    before = copy search.labels
    for batch in linked_nodes(graph).chunks(batch_size) { search.run_batch(batch) }
    after = copy search.labels
    search.is_due = nodes.map(node => {
      graph[node].any((other, _) => after[other] != before[other] and after[other] != after[node])
    })
  }

  search.labels
}

// Numbers the connected pieces of the groups, in order of their first nodes.
fn pieces_of(graph: Graph, labels: [Int]) -> List<Int> {
  var pieces = List.filled(graph.size, -1), count = 0
  for root in 0..graph.size {
    if pieces[root] >= 0 { continue }
    var waiting: List<Int> = [root]
    while waiting.pop() is some(node) {
      if pieces[node] >= 0 or labels[node] != labels[root] { continue }
      pieces[node] = count
      waiting.append(graph[node].keys())
    }

    count += 1
  }

  pieces
}

fn collapsed(graph: Graph, labels: [Int]) -> Graph {
  var result = List.filled(Set.of(labels).size, Map<Int, Int>())
  for node, edges in graph {
    for other, weight in edges {
      result[labels[node]].get_or_insert(labels[other], 0) += weight
    }
  }

  result
}

// The levels, broadest first.
pub fn discover(market: Market) -> List<Level> {
  nodes = numbers_below(market.graph.size)
  var graph = copy market.graph, family_of = copy nodes, found = List<List<Int>>()
  loop {
    batch_size = linked_nodes(graph).size.ceil_div(64).clamp(1, 4096)
    pieces = pieces_of(graph, find_groups(graph, batch_size))
    if not found.is_empty() and Set.of(pieces).size == graph.size { break }
    family_of = family_of.map(family => pieces[family])
    found.push(family_of)
    graph = collapsed(graph, pieces)
  }

  strengths = nodes.map(node => strength(market.graph, node))
  var levels = List<Level>(), parent_of = List.filled(nodes.size, 0)
  for labels in reverse found {
    members = market.alphabetical().group_by(title => labels[title]).values()
    for number, family in members.sorted_by(family => (parent_of[family[0]], -family.size)) {
      for title in family { parent_of[title] = number }
    }

    levels.push(Level {
      family_of: parent_of,
      count: members.size,
      score: score(market.graph, strengths, labels),
    })
  }

  levels
}

fn Market.alphabetical(self) -> List<Int> {
  numbers_below(@titles.size).sorted_by(title => @titles[title][..])
}

fn bridges_of(market: Market, level: Level) -> List<Bridge> {
  var found = List<Bridge>()
  for title in market.alphabetical() {
    family = level.family_of[title]
    var weights = Map<Int, Int>()
    for other, weight in market.graph[title] {
      other_family = level.family_of[other]
      if other_family != family { weights.get_or_insert(other_family, 0) += weight }
    }

    if weights.map((other_family, weight) => (-weight, other_family)).min() is some(best) {
      found.push(Bridge { title, family, other_family: best.1, weight: -best.0 })
    }
  }

  found.sorted_by(bridge => (bridge.family, -bridge.weight))
}

pub fn cell_text(title: Str) -> Text {
  if ["=", "+", "-", "@", "'"].any(start => title.starts_with(start)) { "'{title}" } else { title }
}

pub fn family_table(market: Market, levels: [Level]) -> Text {
  var out = csv.Writer.for_programs(',', line_ending: :lf)
  out.write_cell("title")
  for depth in 0..levels.size { out.write_cell("level_{depth + 1}") }
  out.end_row()

  for title in market.alphabetical() {
    out.write_cell(cell_text(market.titles[title]))
    for level in levels { out.write_cell("{level.family_of[title] + 1}") }
    out.end_row()
  }

  out.take_text()
}

pub fn bridge_table(market: Market, levels: [Level]) -> Text {
  var out = csv.Writer.for_programs(',', line_ending: :lf)
  out.write_row(["level", "title", "family", "other_family", "shared_with_other", "shared_in_all"])
  for depth, level in levels {
    for bridge in bridges_of(market, level) {
      out.write_row([
        "{depth + 1}",
        cell_text(market.titles[bridge.title]),
        "{bridge.family + 1}",
        "{bridge.other_family + 1}",
        "{bridge.weight}",
        "{strength(market.graph, bridge.title)}",
      ])
    }
  }

  out.take_text()
}

pub fn period(market: Market, levels: [Level]) -> Period {
  levels.map(level => {
    Map.of(market.alphabetical(), title => (market.titles[title], level.family_of[title] + 1))
  })
}

pub fn change_table(compared: [Compared]) -> Text {
  var out = csv.Writer.for_programs(',', line_ending: :lf)
  for row in comparison_model.change_cells(compared) {
    out.write_row(row.map(cell => cell_text(cell)))
  }

  out.take_text()
}

// It shows `depth` levels, and `most` items in each list.
pub fn report(
  market: Market,
  levels: [Level],
  depth: Int,
  most: Int,
  compared: [Compared] = [],
) -> Text {
  total = market.graph.sum(edges => edges.values().sum())
  var table: List<List<Text>> = [["Level", "Families", "Modularity"]]
  for i, level in levels {
    modularity: Text = if total == 0 {
      "-"
    } else if (F64(level.score) / F64(total) / F64(total)).abs() < 0.00005 {
      "0.0000"
    } else {
      (F64(level.score) / F64(total) / F64(total)).to_fixed(4)
    }

    table.push(["{i + 1}", level.count.with_commas(), modularity])
  }

  shown = levels.first_items(depth)
  outline = Outline {
    market,
    levels: shown,
    compared,
    bridges: shown.map(level => bridges_of(market, level)),
    busiest_first: market.alphabetical().sorted_by(title => -strength(market.graph, title)),
    most,
  }

  links = market.graph.sum(edges => edges.size) / 2
  ignored: Text = match market.ignored_links {
    0 => ""
    1 => " (1 weaker link ignored)"
    else => " ({market.ignored_links.with_commas()} weaker links ignored)"
  }

  "{market.titles.size.with_noun("title")}, {links.with_noun("link")}{ignored}\n\n"
    + unicode.format_table(table, [:right, :right, :right])
    + (if compared.is_empty() { "" } else { "\n{comparison_model.summary(compared)}" })
    + outline.text(0, outline.busiest_first)
}

type Outline {
  market: read Market,
  levels: [Level],
  compared: [Compared],
  bridges: List<List<Bridge>>,
  busiest_first: List<Int>,
  most: Int,
}

// The families of one level that these titles are in.
fn Outline.text(self, depth: Int, titles: [Int]) -> Text {
  if depth == @levels.size { return "" }
  margin: Text = if depth == 0 { "\n" } else { "    ".repeat(depth) }
  indent = "    ".repeat(depth + 1)
  families = Set.of(titles.map(title => @levels[depth].family_of[title])).keys().sorted()
  var out = ""
  for family in families.first_items(@most) {
    members = titles.filter(title => @levels[depth].family_of[title] == family)
    out.add("{margin}{@heading(depth, family)} ({members.size.with_noun("title")}")
    if not @compared.is_empty() { out.add(", {@compared[depth].origin(family + 1)}") }
    out.add(")\n")
    out.add("{indent}titles: {members.first_items(@most).map(title => @name(title)).join("; ")}")
    if members.size > @most { out.add("; and {(members.size - @most).with_commas()} more") }
    out.add("\n")

    found = @bridges[depth].filter(bridge => bridge.family == family)
    for bridge in found.first_items(@most) {
      all = strength(@market.graph, bridge.title).with_commas()
      out.add("{indent}bridge: {@name(bridge.title)} -> {@heading(depth, bridge.other_family)}")
      out.add(" ({bridge.weight.with_commas()} of its {all})\n")
    }

    if found.size > @most {
      out.add("{indent}and {(found.size - @most).with_noun("more bridge")}\n")
    }

    out.add(@text(depth + 1, members))
  }

  if families.size > @most {
    out.add("{margin}and {(families.size - @most).with_noun("more family", "more families")}\n")
  }

  out
}

fn Outline.heading(self, depth: Int, family: Int) -> Text {
  title = @busiest_first.first_where(title => @levels[depth].family_of[title] == family)
  "L{depth + 1}-{family + 1} {@name(title else panic("no family is empty"))} family"
}

fn Outline.name(self, title: Int) -> Text { printf.replace_control_chars(@market.titles[title]) }

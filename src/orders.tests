const two_farms = """
  # A comment.
  order a 3 48 Alder  Vale
  order b 1 2 Barley

  map
  aa.
  .ab
  """

test "orders and their cells are read from a drawing" {
  book = parse(two_farms)
  expect book.columns == 3 and book.rows == 2
  expect book.orders[0] == Order { letter: 'a', name: "Alder Vale", value: 3, due: 2880 }
  expect book.cells_of(0).size == 3 and book.cells_of(1) == [Cell { column: 2, row: 1 }]
  expect book.order_at(Cell { column: 2, row: 1 })?.value == 1
  expect book.order_at(Cell { column: 2, row: 0 }) is none
}

test "each mistake is reported with its line" {
  expect parse("") fails Invalid { line: 1, problem: :no_map }
  expect parse("\norder a 1 1 A\n# map") fails Invalid { line: 2, problem: :no_map }
  expect parse("order a 1 1 A\nmap\n") fails Invalid { line: 2, problem: :no_map }
  expect parse("\norder a 1 1\nmap\na") fails Invalid { line: 2, problem: :bad_order }
  expect parse("order {each("A", "aa", ".")} 1 1 A") fails Invalid { problem: :bad_letter, .. }
  expect parse("order a {each("0", "-1", "x", "4294967296")} 1 A") fails Invalid {
    problem: :bad_value,
    ..,
  }

  expect parse("order a 1 {each("-1", "1.5", "8761")} A") fails Invalid { problem: :bad_due, .. }
  expect parse("order a 1 1 A\norder a 1 1 B") fails Invalid { line: 2, problem: :letter_in_use }
  expect parse("order a 1 1 A\nmap\naa\na") fails Invalid { line: 4, problem: :uneven_row }
  expect parse("order a 1 1 A\nmap\nab") fails Invalid { line: 3, problem: :unknown_mark }
  expect parse("order a 1 1 A\nmap\n..") fails Invalid { line: 1, problem: :not_on_map }
}

test "a row that begins with # is refused, and isn't taken for a comment" {
  expect parse("order a 1 8 A\nmap\n##aa\n.aaa\n#aaa\n") fails Invalid {
    line: 3,
    problem: :unknown_mark,
  }

  expect parse("order a 1 8 A\nmap\na\n{each("#", "# ", "#note", "#\tnote")}") fails Invalid {
    line: 4,
    problem: :unknown_mark,
  }
}

test "before the map, any line that begins with # is a comment" {
  expect parse("#\n#map\norder a 1 8 A\n  ##aa\nmap\na") == parse("order a 1 8 A\nmap\na")
}

test "a damaged drawing is refused, or gives cells that are on its map" (position: u16, mark: u8) {
  var damaged = copy two_farms.bytes
  damaged[Int(position) % damaged.size] = mark
  book = parse(damaged.utf8_lossy()) catch _ { return }
  expect book.owners.all((cell, owner) => {
    cell.column < book.columns and cell.row < book.rows and owner < book.orders.size
  })
}

test "backups go to just the orders that are named, in any order and however often" {
  (letters, chosen) =
    each(("x", [false, true, false]), ("cbcc", [true, false, true]), ("", [false, false, false]))
  var book = parse("order c 1 1 C\norder x 1 1 X\norder b 1 1 B\nmap\nbcx")
  book.back_up(letters)
  expect book.orders.map(order => order.gets_backups) == chosen
  expect book.has_backups() == (letters != "")
}

table Mark | text: Str {
  dot      | "."
  ordered  | "a"
  hash     | "#"
}

table Aside | text: Str {
  empty     | ""
  spaces    | " \t "
  comment   | "# a."
  indented  | "\t  #  a"
}

table Indent | text: Str {
  flush      | ""
  space      | " "
  tab        | "\t"
  space_tab  | " \t"
  tab_space  | "\t "
}

// A row with no indent of its own has the map's.
data Row { above: Aside?, indent: Indent?, marks: [Mark; 2], has_spaces_after: Bool }
type Rows = List<Row> where it.size <= 4

// The last row is always `aa`, so that the order is on the map.
test "each row is read where it was drawn, or the first that can't be is refused" (
  drawn: Rows,
  usual: Indent,
) {
  last = Row { above: none, indent: none, marks: [:ordered, :ordered], has_spaces_after: false }
  rows = drawn + [last]
  var text = "order a 1 8 A\nmap\n", cells = List<Cell>(), mistakes = List<Invalid>()
  for index, row in rows {
    if row.above is some(aside) { text.add("{aside.text}\n") }
    indent = row.indent else usual
    text.add(indent.text)
    for column, mark in row.marks {
      text.add(mark.text)
      if mark is :ordered { cells.push(Cell { column, row: index }) }
    }

    text.add(if row.has_spaces_after { " \t\n" } else { "\n" })
    line = text.lines().size
    if indent != (rows[0].indent else usual) {
      mistakes.push(Invalid { line, problem: :uneven_indent })
    }

    if row.marks.has(:hash) { mistakes.push(Invalid { line, problem: :unknown_mark }) }
  }

  book = parse(text) catch invalid {
    expect invalid == mistakes.first()
    return
  }

  expect mistakes.is_empty() and book.rows == rows.size and book.cells_of(0) == cells
}

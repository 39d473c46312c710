// The orders that the desk has promised, and the text that they're drawn in.
import ./grid { Cell }
import ./minutes { Hours, Minute, hour }

pub data Order {
  letter: u8,
  name: Text,
  value: u32,  // of each of its cells
  due: Minute,
  gets_backups: Bool = false,
}

// `owners` gives each ordered cell's position in `orders`.
pub data Book { columns: Size, rows: Size, orders: List<Order>, owners: Map<Cell, Size> }

pub fn Book.order_at(self, cell: Cell) -> read Order? { @orders[try @owners.get(cell)] }

pub fn Book.cells_of(self, order: Size) -> List<Cell> {
  @owners.filter_map((cell, owner) => if owner == order { cell } else { none })
}

pub data NoSuchOrder { letter: Char }

// Has the orders with these letters get backups.
pub fn Book.back_up(edit self, letters: Str) {
  for letter in letters.chars {
    edit order = @orders.first_where(order => Char(order.letter) == letter)
      else fail NoSuchOrder { letter }
    order.gets_backups = true
  }
}

pub fn Book.has_backups(self) -> Bool { @orders.any(order => order.gets_backups) }

pub table Problem | message: Str {
  bad_order       | "expected `order LETTER VALUE DUE NAME`, or `map`"
  bad_letter      | "an order's letter has to be one of a to z"
  letter_in_use   | "another order has this letter"
  bad_value       | "a cell's value has to be a whole number from 1 to 4294967295"
  bad_due         | "the due time has to be a whole number of hours from 0 to 8760"
  no_map          | "expected `map`, and then its rows"
  uneven_indent   | "this row is indented differently from the first"
  uneven_row      | "this row isn't as long as the first"
  unknown_mark    | "each cell has to be a dot or an order's letter"
  not_on_map      | "this order has no cells on the map"
}

pub data Invalid { line: Int, problem: Problem }

data Line { number: Int, indent: Str, text: Str }

// The lines before `map`, that line itself, and those after it.
data Sections { orders: List<Line> = [], heading: Line? = none, rows: List<Line> = [] }

fn parse_order(line: Str) -> Order {
  words = line.words().list()
  ["order", letter, value, due, _, ..] = words else fail Problem.bad_order
  if letter.size != 1 or letter[0] is not 'a'..='z' { fail Problem.bad_letter }
  cell_value = parse_value(value) else fail Problem.bad_value
  hours = parse_hours(due) else fail Problem.bad_due
  Order { letter: letter[0], name: words[4..].join(" "), value: cell_value, due: hours * hour }
}

fn parse_value(word: Str) -> u32? {
  number = try word.to_int()
  if number == 0 { none } else { u32.of(number) }
}

fn parse_hours(word: Str) -> Hours? { Hours.of(try word.to_int()) }

fn parse_orders(lines: [Line]) -> List<Order> {
  var orders = List<Order>()
  for line in lines {
    order = parse_order(line.text) catch problem { fail Invalid { line: line.number, problem } }
    if orders.any(other => other.letter == order.letter) {
      fail Invalid { line: line.number, problem: :letter_in_use }
    }

    orders.push(order)
  }

  orders
}

fn parse_map(lines: [Line], orders: [Order]) -> Map<Cell, Size> {
  var owners = Map<Cell, Size>()
  for row, line in lines {
    if line.indent != lines[0].indent {
      fail Invalid { line: line.number, problem: :uneven_indent }
    }

    for column, mark in line.text.bytes {
      if mark == '.' { continue }
      owner = orders.find_where(order => order.letter == mark)
        else fail Invalid { line: line.number, problem: :unknown_mark }
      owners[Cell { column, row }] = owner
    }

    if line.text.size != lines[0].text.size {
      fail Invalid { line: line.number, problem: :uneven_row }
    }
  }

  owners
}

// Leaves out blank lines and comments. In the map, a comment needs a space and some text after its
// `#`, so that no row is taken for one.
fn split_at_map(text: Str) -> Sections {
  var sections = Sections {}
  for index, raw in text.lines() {
    trimmed = raw.trim()
    is_in_map = sections.heading is not none
    if trimmed.is_empty() or trimmed.starts_with(if is_in_map { "# " } else { "#" }) { continue }
    line = Line { number: index + 1, indent: raw.trim_suffix(raw.trim_start()), text: trimmed }
    if is_in_map {
      sections.rows.push(line)
    } else if trimmed == "map" {
      sections.heading = line
    } else {
      sections.orders.push(line)
    }
  }

  sections
}

pub fn parse(text: Str) -> Book {
  Sections { orders: order_lines, heading, rows } = split_at_map(text)
  orders = parse_orders(order_lines)
  if rows.is_empty() {
    last_line = heading?.number else order_lines.last()?.number else 1
    fail Invalid { line: last_line, problem: :no_map }
  }

  owners = parse_map(rows, orders)
  for index, line in order_lines {
    if not owners.any((_, owner) => owner == index) {
      fail Invalid { line: line.number, problem: :not_on_map }
    }
  }

  Book { columns: rows[0].text.size, rows: rows.size, orders, owners }
}

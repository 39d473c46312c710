// What the tests in this folder share. They run the whole tool, and each file is about one thing
// that it does. No helper adds an option, so a test shows all that it runs.
import server/scenarios { CommandResult }
import ../main { run_tool }

pub const sound_link = "--loss 0 --outages 0 --late 0 --echoes 0"
pub const calm = "--clouds 0 {sound_link}"

// For tests that aren't about the forecasts, and so ask for few of them.
pub const one_forecast = "--every 48 --rehearsals 1"
pub const daily_forecasts = "--every 24 --rehearsals 2"

pub const small_plot = "order a 1 12 Plot\nmap\n....aa....\n....aa....\n"

const valley: [u8] = embed "../../orders/valley.txt"

pub fn valley_orders() -> Text { valley.utf8_lossy() }

// Runs the tool on a file that has these orders.
pub fn run_on(book: Str, options: Str) -> CommandResult {
  run_tool("orders {options}", files: [("orders", book)])
}

// Returns all that's printed by a run that has to succeed.
pub fn printout(book: Str, options: Str) -> Text {
  result = run_on(book, options)
  expect result.exit_code == 0 and result.stderr == ""
  result.stdout
}

const printouts = embed "printouts/"

// Returns a file of printouts/, which is all that some run has to print. A test first expects the
// lines that its title is about, and then compares with this, so that no other line can change.
pub fn recorded(name: Str) -> Text {
  file = printouts.first_where(file => file.0 == name) else panic("no printout has that name")
  file.1.utf8_lossy()
}

// Returns the part of a printout from this heading until the next, such as one bulletin.
pub fn section(output: Str, heading: Str) -> Text {
  (_, some(rest)) = output.cut_text("== {heading}") else panic("no section has that heading")
  "== {heading}{rest.cut_text("\n== ").0.trim_end()}"
}

pub fn lines_with(output: Str, text: Str) -> Text {
  output.lines().filter(line => line.contains(text)).join("\n")
}

// Returns the orders' standings in each bulletin, and the closing totals, with single spaces.
pub fn outline(output: Str) -> Text {
  totals = ["Duplicated effort", "was wanted", "commands", "replies"]
  lines = output.lines().filter(line => is_standing(line) or totals.any(it => line.contains(it)))
  lines.map(line => line.words().list().join(" ")).join("\n")
}

fn is_standing(line: Str) -> Bool {
  line.words().list() is [letter, _, ..] and letter.size == 1 and letter[0].is_letter()
}

// Returns the bill of a run whose options have `--deliveries`. It also runs the tool without that
// option, and expects all else that's printed to be the same.
pub fn checked_bill(book: Str, options: Str) -> Text {
  output = printout(book, options)
  bill = section(output, "Deliveries")
  plain = printout(book, options.words().filter(word => word != "--deliveries").join(" "))
  expect output == plain.replace("== Duplicated effort", "{bill}\n\n== Duplicated effort")
  bill
}

// The example in README.md has to run as it's shown.
import server/scenarios { CommandResult }
import ../main { run_tool }

const readme: [u8] = embed "../../README.md"
const farms_file: [u8] = embed "../../orders/farms.txt"

fn indented(text: Str) -> Text {
  text.trim_end().lines().map(line => if line.is_empty() { "" } else { "    {line}" }).join("\n")
}

test "the README shows its example's orders, its command and all that it prints" with scenarios {
  arguments = "orders/farms.txt --seed 2 --hours 16 --every 8 --deliveries"
  result = run_tool(arguments, files: [("orders/farms.txt", farms_file)])
  expect result.exit_code == 0 and result.stderr == ""
  expect readme.contains("\n\n{indented(farms_file.utf8_lossy())}\n\n")
  expect readme.contains("\n    tmp/main {arguments}\n")
  expect readme.contains(":\n\n{indented(result.stdout)}\n\nEach ")
}

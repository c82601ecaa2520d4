// The example in README.md has to run as it's shown.
import server/scenarios { run_command }
import ../main { with_tool }

const readme: [u8] = embed "../../README.md"
const example: [u8] = embed "../../example.jobs"

// Returns the text as a block of its own in Markdown.
fn as_block(text: Str) -> Text {
  lines = text.lines().map(line => if line.is_empty() { "\n" } else { "    {line}\n" })
  ":\n\n{lines.join("")}\n"
}

test "README.md shows example.jobs, and the whole report on it" with scenarios {
  expect readme.contains(as_block(example.utf8_lossy()))
  with_tool(() => {
    expect readme.contains(as_block(run_command("--year 2027", input: example).stdout))
  })
}

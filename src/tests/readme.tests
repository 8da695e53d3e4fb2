// The examples in README.md.
import server/scenarios { run_command }
import ../main { with_tool }

const readme: [u8] = embed "../../README.md"
const sample_recording: [u8] = embed "../../samples/bin.jsonl"
const turned_recording: [u8] = embed "../../samples/turned.jsonl"

// What the command prints, indented as an example is.
fn shown_for(args: Str) -> Text {
  run_command(args).stdout.lines().map(line => "    {line}\n").join("")
}

test "README.md's first example runs as shown" with scenarios {
  with_tool(files: [("bin.jsonl", sample_recording)], () => {
    expect readme.contains("That prints:\n\n{shown_for("bin.jsonl")}\n")
  })
}

test "README.md's examples of turned jaws, boxes and margins run as shown" with scenarios {
  // Each example stands for another option too, which the text says prints the same.
  (shown, also) = each(("", "--margin 4"), ("--margin 5 ", "--bounding-boxes"))
  path = "samples/turned.jsonl"
  with_tool(files: [(path, turned_recording)], () => {
    printed = shown_for("{shown}{path}")
    expect readme.contains("    $ tmp/main {shown}{path}\n{printed}\n")
    expect readme.contains("`{also}`") and shown_for("{also} {path}") == printed
  })
}

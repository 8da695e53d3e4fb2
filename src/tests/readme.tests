// The examples in README.md.
import server/scenarios { run_command }
import ../main { with_tool }

const readme: [u8] = embed "../../README.md"
const sample_recording: [u8] = embed "../../samples/bin.jsonl"
const turned_recording: [u8] = embed "../../samples/turned.jsonl"

// What the command prints, indented as an example is.
fn shown_for(args: Str) -> Text {
  run_command(args).stdout.lines().map(line => "    {line}\n").join("")
}

test "README.md's first example runs as shown" with scenarios {
  with_tool(files: [("bin.jsonl", sample_recording)], () => {
    expect readme.contains("That prints:\n\n{shown_for("bin.jsonl")}\n")
  })
}

test "README.md's examples of turned jaws, boxes and margins run as shown" with scenarios {
  args = "{each("", "--bounding-boxes ", "--margin 4 ", "--margin 5 ")}samples/turned.jsonl"
  with_tool(files: [("samples/turned.jsonl", turned_recording)], () => {
    expect readme.contains("    $ tmp/main {args}\n{shown_for(args)}\n")
  })
}

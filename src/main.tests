// These tests run the real main on a simulated machine. Those in command/ do too, a subject to a
// file, and share the helpers here.
import json
import server/scenarios { CommandResult, main_host, read_file, run_command, write_file }
import ./description { Description }
import ./samples { example }

pub const example_papers: [(Str, [u8])] = embed "../example/papers/"

pub fn with_tool(scene: fn()) {
  scenarios.run(main, autostart: false, files: [("in.json", example()[..])], scene)
}

// Runs the scene once the papers for `source` have been written in the folder out.
pub fn with_papers(source: Str, scene: fn()) {
  with_tool(() => {
    write_file("in.json", source)
    expect run_command("write in.json out") == CommandResult {}
    scene()
  })
}

pub fn read_paper(name: Str) -> Text {
  read_file("out/{name}") else panic("that's one of the papers")
}

// Includes the hidden ones.
pub fn file_names() -> List<Text> {
  var names = List<Text>()
  main_host().edit_disk((edit disk) => names = disk.files.keys())
  names.sorted()
}

// Both commands refuse it, and leave nothing behind.
pub fn expect_refused(source: Str, message: Str) {
  with_tool(() => {
    write_file("in.json", source)
    expect run_command(each("check in.json", "write in.json out"))
      == CommandResult { exit_code: 1, stderr: "papers: {message}\n" }
    expect file_names() == ["in.json"]
  })
}

// The samples' summaries all have this heading, and differ in their port and their figures.
pub fn sample_summary(to: Str, figures: Str) -> Text {
  """
    SHIPMENT SUMMARY

    Shipment   R1
    Date       2027-01-09
    Forwarder  F
    Vessel     V
    From       Ningbo
    To         {to}

    {figures}
    """
}

pub fn expect_summary(sample: Description, figures: Str) {
  with_tool(() => {
    write_file("in.json", json.encode_deep(sample))
    expect run_command("check in.json")
      == CommandResult { stdout: sample_summary(sample.to, figures) }
  })
}

test "check prints the summary" with scenarios {
  with_papers(example(), () => {
    stdout = read_paper("forwarder/summary.txt")
    expect run_command("check in.json") == CommandResult { stdout }
  })
}

test "a mistake exits with 1, and a file that can't be read with 2" with scenarios {
  with_tool(() => {
    write_file("bad.json", "\{\n  oops")
    expect run_command("check bad.json") == CommandResult {
      exit_code: 1,
      stderr: "papers: the description must be JSON, but has a syntax error at line 2, column 3\n",
    }

    expect run_command("check x")
      == CommandResult { exit_code: 2, stderr: "papers: \"x\": no such file or folder\n" }
  })
}

test "the example's papers are those in example/papers" with scenarios {
  with_papers(example(), () => {
    for (name, text) in example_papers { expect read_file("out/{name}") == text.utf8() }
  })
}

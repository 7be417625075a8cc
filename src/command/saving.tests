// Where `write` puts the papers, and what it leaves when it's refused, stopped or raced.
import json
import tasks
import unix
import server/scenarios {
  CommandResult, check_all_or_nothing, check_concurrent, main_host, read_file, run_command,
  start_command, write_file,
}
import ../main { example_papers, file_names, with_papers, with_tool }
import ../papers/printed
import ../papers/sketches { Sketch }
import ../samples { example, example_with }

// A run takes less than 40 ms of simulated time.
type Micros = Int where 0 <= it <= 50_000

// Most disks allow 255 bytes in a name, and these sizes are on both sides of that.
type NameSize = Int where 230 <= it <= 270

fn name_is_taken(name: Str) -> CommandResult {
  CommandResult {
    exit_code: 3,
    stderr: "papers: can't write {name}: it already exists, so give the folder a new name\n",
  }
}

test "each paper goes in its owner's folder, and nothing else does" (sketch: Sketch)
    with scenarios {
  described = sketch.describe()
  papers = printed.print(described)
  var files = Map<Text, Text>()
  for id, own in papers.customers {
    files["out/customers/{id}/invoice.txt"] = own.invoice
    files["out/customers/{id}/packing-list.txt"] = own.packing_list
    files["out/customers/{id}/customs.txt"] = own.customs
    files["out/customers/{id}/marks.txt"] = own.marks.join("")
  }

  files["out/forwarder/summary.txt"] = papers.summary
  for number, text in papers.manifests { files["out/forwarder/manifest-{number}.txt"] = text }
  if not papers.shared_marks.is_empty() {
    files["out/forwarder/shared-pallet-marks.txt"] = papers.shared_marks.join("")
  }

  with_papers(json.encode_deep(described), () => {
    for name, text in files { expect read_file(name) == text }
    expect file_names() == ["in.json"] + files.keys().sorted()
  })
}

test "a refused description leaves no papers" with scenarios {
  with_tool(() => {
    write_file("bad.json", example_with(`"birch" }`, `"cedar" }`))
    expect run_command("write bad.json out")
      == CommandResult { exit_code: 1, stderr: "papers: charges[3]: there's no customer cedar\n" }
    expect read_file("out/customers/alder/invoice.txt") is none
  })
}

test "earlier papers are never overwritten or added to" with scenarios {
  with_tool(() => {
    write_file("out/old.txt", "old")
    expect run_command("write in.json out") == name_is_taken("out")
    expect read_file("out/old.txt") == "old"
    expect read_file("out/customers/alder/invoice.txt") is none
  })
}

test "an empty folder isn't replaced" with scenarios {
  with_tool(() => {
    main_host().edit_disk((edit disk) => disk.folders["out"] = true)
    expect run_command("write in.json out") == name_is_taken("out")
    expect file_names() == ["in.json"]
  })
}

test "the folder that I'm in already exists" with scenarios {
  with_tool(() => {
    expect run_command("write in.json .") == name_is_taken(".")
    expect file_names() == ["in.json"]
  })
}

test "an id that's too long to name a folder is a mistake in the description" with scenarios {
  with_tool(() => {
    write_file("long.json", example().replace(`"alder"`, `"` + "a".repeat(300) + `"`))
    expect run_command(each("check long.json", "write long.json out")) == CommandResult {
      exit_code: 1,
      stderr: "papers: line 11, customers[0].id: is too long to name a folder\n",
    }
  })
}

test "check accepts just the names that write can save papers under" (size: NameSize)
    with scenarios {
  (from, to, file_name) = each(
    ("alder", "a".repeat(size), "a".repeat(size)),
    ("HLFU1000013", "A".repeat(size), "manifest-{"A".repeat(size)}.txt"),
  )
  exit_code: u8 = if file_name.size <= 255 { 0 } else { 1 }
  with_tool(() => {
    write_file("long.json", example().replace(from, to))
    expect run_command("write long.json out").exit_code == exit_code
    expect run_command("check long.json").exit_code == exit_code
  })
}

test "whatever fails, there are all the papers or none" with scenarios {
  set_time_limit(120s)
  with_tool(() => check_all_or_nothing("write in.json out"))
}

test "two runs at once don't mix their papers" with scenarios {
  with_tool(() => {
    write_file("other.json", example_with("HL-2027-014", "HL-2027-015"))
    check_concurrent("write in.json out", "write other.json out", busy: ["busy"])
  })
}

test "Ctrl-C leaves no half-written papers behind" with scenarios {
  with_tool(() => {
    write_file("in.json", example_with(`"count": 10,`, `"count": 20000,`))
    writer = start_command("write in.json out")
    while not file_names().any(name => name.ends_with("invoice.txt")) { _ = tasks.sleep(100us) }
    writer.signal(:int)
    expect writer.wait_for_exit(10s) == 130
    expect file_names() == ["in.json"]
  })
}

test "whenever a run is asked to stop, it leaves all the papers or nothing" (delay: Micros)
    with scenarios {
  (signal, signal_code) = each((unix.SignalKind.int, 130), (:term, 143), (:hup, 129))
  var everything: List<Text> = ["in.json"]
  for (name, _) in example_papers { everything.push("out/{name}") }

  with_tool(() => {
    writer = start_command("write in.json out")
    _ = tasks.sleep(1us * delay)
    was_running = writer.exit_code() is none
    writer.signal(signal)
    expect writer.wait_for_exit(10s) == if was_running { signal_code } else { 0 }
    expect writer.stderr() == ""
    expect file_names() == everything.sorted() or (was_running and file_names() == ["in.json"])
  })
}

test "whenever I make the folder before the papers are done, it's left alone" (delay: Micros)
    with scenarios {
  with_tool(() => {
    writer = start_command("write in.json out")
    _ = tasks.sleep(1us * delay)
    is_mine = main_host().edit_disk((edit disk) => {
      if disk.is_folder("out") { return false }
      disk.folders["out"] = true
      true
    })

    expect writer.wait_for_exit(10s) == if is_mine { 3 } else { 0 }
    if is_mine { expect writer.stderr() == name_is_taken("out").stderr }
    expect file_names().size == 1 + if is_mine { 0 } else { example_papers.size }
  })
}

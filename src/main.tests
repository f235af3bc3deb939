// These tests run the real main on a simulated machine.
import random
import server/scenarios {
  CommandResult, check_concurrent, read_file, read_file_bytes, run_command, write_file,
}
import ./examples

const declared = "note: text(40)\nid: u16\n"
const sample = "note,id\n,1\n,2\n,3\n\"a, b\",4\n"

fn with_tool(scene: fn()) {
  scenarios.run(main, autostart: false, files: [("fields", declared), ("in.csv", sample)], scene)
}

fn failure(exit_code: Int, message: Str) -> CommandResult {
  CommandResult { exit_code, stderr: "tails: {message}\n" }
}

test "plan writes its three files, and read gives the sample back" with scenarios {
  with_tool(() => {
    result = run_command("plan fields in.csv --out out")
    expect result.exit_code == 0 and result.stderr == ""
    expect read_file("out/savings.txt") == result.stdout
    expect result.stdout.contains("Proposed order, trimmed       46    74\n")
    expect read_file_bytes("out/records.bin")?.size == 74
    expect run_command("read out/layout.json out/records.bin") == CommandResult { stdout: sample }
  })
}

// Each of these needs care in CSV or in JSON.
const odd_names: List<Text> = ["a,b", "say \"hi\"", "x: u8", "back\\slash", "é", "tab\there", "="]

test "any sample reads back through the files, whatever its names and header order" (seed: u32)
    with scenarios {
  var rng = random.new(seed)
  var fields = examples.any_fields(1 + rng.below(odd_names.size), edit rng)
  for column, edit field in fields { field.name = odd_names[column] }
  rows = examples.any_rows(fields, rng.below(8), edit rng)
  header = examples.any_order(fields.size, edit rng)
  shuffled = examples.csv_file(
    header.map(column => fields[column]),
    rows.map(row => header.map(column => row[column])),
  )

  with_tool(() => {
    write_file("fields", fields.map(field => "{field.name}: {field.field_type.name()}\n").join(""))
    write_file("in.csv", shuffled)
    expect run_command("plan fields in.csv -o out --boundary {1 << rng.below(5)}").exit_code == 0
    expect run_command("read out/layout.json out/records.bin")
      == CommandResult { stdout: examples.csv_file(fields, rows) }
  })
}

test "the boundary can be chosen, and has to be a power of two" with scenarios {
  with_tool(() => {
    result = run_command("plan fields in.csv -o out --boundary 16")
    expect result.stdout.contains("Proposed order, trimmed       80   108\n")
    expect run_command("read out/layout.json out/records.bin") == CommandResult { stdout: sample }
    for boundary in [0, 12] {
      expect run_command("plan fields in.csv -o out --boundary {boundary}").exit_code == 2
    }
  })
}

test "a boundary that's too large is told the limit" with scenarios {
  with_tool(() => {
    expect run_command("plan fields in.csv -o out --boundary {1 << 33}")
      == failure(2, "--boundary: must be a power of two from 1 to 4294967296 (see --help)")
  })
}

test "a boundary is refused only if it breaks the rule that the message gives" with scenarios {
  boundary = (1 << each(0..40)) + each(-1, 0, 1)
  with_tool(() => {
    write_file("fields", "id: u16\n")
    write_file("in.csv", "id\n1\n")
    result = run_command("plan fields in.csv -o out --boundary {boundary}")
    if boundary.is_power_of_two() and boundary <= 4294967296 {
      expect result.exit_code == 0
      expect run_command("read out/layout.json out/records.bin").stdout == "id\n1\n"
    } else {
      expect result
        == failure(2, "--boundary: must be a power of two from 1 to 4294967296 (see --help)")
    }
  })
}

test "a sample may have no records" with scenarios {
  with_tool(() => {
    write_file("in.csv", "note,id\n")
    expect run_command("plan fields in.csv -o out").exit_code == 0
    expect run_command("read out/layout.json out/records.bin").stdout == "note,id\n"
  })
}

test "bad input is reported with its place, and nothing is written" with scenarios {
  with_tool(() => {
    write_file("bad.csv", "note,id\n,1\n,65536\n")
    expect run_command("plan fields bad.csv -o out") == failure(
      1,
      `bad.csv:3: "id" must be a whole number from 0 to 65535 with no + or leading zeros`,
    )
    expect run_command("plan in.csv fields -o out") == failure(1, "in.csv:1: expected NAME: TYPE")
    expect run_command("plan fields nope -o out") == failure(2, "nope: no such file or folder")
    expect read_file("out/records.bin") is none
  })
}

test "a fixed default is saved in the layout, and a bad one is reported on its line"
    with scenarios {
  with_tool(() => {
    write_file("fields", "note: text(40) = a, b\nid: u16\n")
    expect run_command("plan fields in.csv -o out").stdout.ends_with("3  a, b\n")
    expect run_command("read out/layout.json out/records.bin") == CommandResult { stdout: sample }

    write_file("fields", "id: u16\nnote: text(1) = a, b\n")
    expect run_command("plan fields in.csv -o bad") == failure(
      1,
      `fields:2: the default of "note" must be text of at most 1 byte, with no NUL character`,
    )
    expect read_file("bad/records.bin") is none
  })
}

test "an input is never replaced" with scenarios {
  name = each("layout.json", "records.bin", "savings.txt")
  (contents, inputs) = each((sample, "fields {name}"), (declared, "{name} in.csv"))
  with_tool(() => {
    write_file(name, contents)
    expect run_command("plan {inputs} -o .")
      == failure(2, "./{name} is an input, so it can't be replaced")
    expect read_file(name) == contents
  })
}

test "records aren't read with another run's layout" with scenarios {
  with_tool(() => {
    _ = run_command("plan fields in.csv -o a")
    _ = run_command("plan fields in.csv -o b --boundary 8")
    expect run_command("read a/layout.json b/records.bin")
      == failure(1, "b/records.bin: it was written with another layout")
    expect run_command("read a/layout.json in.csv")
      == failure(1, "in.csv: it isn't a file of shortened records")
    expect run_command("read in.csv a/records.bin").exit_code == 1
  })
}

test "values aren't put under the wrong headings if a layout's names are exchanged" with scenarios {
  with_tool(() => {
    write_file("fields", "paid: u8\nowed: u8\n")
    write_file("in.csv", "paid,owed\n0,0\n1,2\n")
    expect run_command("plan fields in.csv -o out").exit_code == 0
    layout = read_file("out/layout.json") else panic("plan wrote it")
    write_file(
      "other.json",
      layout.replace("paid", "?").replace("owed", "paid").replace("?", "owed"),
    )
    expect run_command("read other.json out/records.bin")
      == failure(1, "out/records.bin: it was written with another layout")
  })
}

test "two plans for one folder act as if one ran after the other" with scenarios {
  with_tool(() => {
    check_concurrent("plan fields in.csv -o out", "plan fields in.csv -o out --boundary 8")
  })
}

test "a run that stops partway leaves no report of an earlier one" with scenarios {
  with_tool(() => {
    write_file("out/savings.txt", "an earlier report")
    write_file("out/layout.json/obstacle", "")
    expect run_command("plan fields in.csv -o out").exit_code == 2
    expect read_file("out/records.bin") is not none and read_file("out/savings.txt") is none
  })
}

fn outputs_in(folder: Str) -> List<List<u8>?> {
  ["layout.json", "records.bin", "savings.txt"].map(name => read_file_bytes("{folder}/{name}"))
}

test "after a kill, a power cut or a disk fault, nothing is misreported or misread" with scenarios {
  with_tool(() => {
    // The two samples have different defaults, so either's records would read wrongly by the
    // other's layout.
    later = "note,id\nx,4\nx,4\nx,5\n"
    write_file("later.csv", later)
    expect run_command("plan fields later.csv -o whole").exit_code == 0
    expect run_command("plan fields in.csv -o out").exit_code == 0
    earlier_files = outputs_in("out")

    exit_code = simulate(() => run_command("plan fields later.csv -o out").exit_code)
    files = outputs_in("out")
    if exit_code == 0 { expect files == outputs_in("whole") }
    if read_file("out/savings.txt") is not none {
      expect files == earlier_files or files == outputs_in("whole")
    }

    expect run_command("read out/layout.json out/records.bin")
      == if files[..2] == earlier_files[..2] {
        CommandResult { stdout: sample }
      } else if files[..2] == outputs_in("whole")[..2] {
        CommandResult { stdout: later }
      } else {
        failure(1, "out/records.bin: it was written with another layout")
      }
  })
}

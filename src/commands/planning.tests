// Planning a fresh layout, and reading its records back.
import random
import server/scenarios { CommandResult, read_file, read_file_bytes, run_command, write_file }
import ../main { after_planning, csv_from, dates, failure, sample, snapshot, with_tool }
import ../testing/generators
import ../testing/inputs

test "plan writes its three files, and read gives the sample back" with scenarios {
  with_tool(() => {
    result = run_command("plan fields in.csv --out out")
    expect result.exit_code == 0 and result.stderr == ""
    expect read_file("out/savings.txt") == result.stdout
    expect result.stdout.contains("Proposed order, trimmed       46    74\n")
    expect read_file_bytes("out/records.bin")?.size == 74
    expect run_command("read out/layout.json out/records.bin") == CommandResult { stdout: sample }
  })
}

// Each of these needs care in CSV or in JSON.
const odd_names: List<Text> = ["a,b", "say \"hi\"", "x: u8", "back\\slash", "é", "tab\there", "="]

test "any sample reads back through the files, whatever its names and header order" (seed: u32)
    with scenarios {
  var rng = random.new(seed)
  var fields = generators.any_fields(1 + rng.below(odd_names.size), edit rng)
  for column, edit field in fields { field.name = odd_names[column] }
  rows = generators.any_rows(fields, rng.below(8), edit rng)
  header = generators.any_order(fields.size, edit rng)
  shuffled = inputs.csv_file(
    header.map(column => fields[column]),
    rows.map(row => header.map(column => row[column])),
  )

  with_tool(() => {
    write_file("fields", inputs.declarations_file(fields))
    write_file("in.csv", shuffled)
    expect run_command("plan fields in.csv -o out --boundary {1 << rng.below(5)}").exit_code == 0
    expect run_command("read out/layout.json out/records.bin")
      == CommandResult { stdout: inputs.csv_file(fields, rows) }
  })
}

test "a sample may have a byte-order mark, CR LF, blank lines and any quotes" with scenarios {
  with_tool(() => {
    write_file("fields", "note: text(12)\nfee: i32?\nward: u8\nseen: date\n")
    write_file(
      "in.csv",
      "\u{feff}\r\nward,seen,note,fee\r\n7,2027-01-04,,\r\n"
        + "3,2027-01-04,\"bin, \"\"big\"\"\",-250\r\n\r\n\"3\",2027-01-04,\"\",-250\r\n"
        + "7,2027-01-05,,\r\n9,2027-01-04,,0\r\n8,2027-01-04,,12",
    )
    result = run_command("plan fields in.csv --boundary 1 --out out")
    expect result.exit_code == 0 and result.stdout == """
      Records: 6
      Patterns of filled fields: 4
      Boundary: 1 byte

      Bytes                    Records  File
      Original order, whole        144   144
      Original order, trimmed       92   122
      Proposed order, trimmed       51    81

      Against whole records, the file saves 63 bytes (43.7%).
      Against the original order trimmed, it saves 41 bytes (33.6%).

      Offset  Field  Type      Filled  Default
           0  fee    i32?           4  (blank)
           4  ward   u8             4  7
           8  seen   date           1  2027-01-04
          12  note   text(12)       1  (blank)

      """
    expect csv_from("out", "out")
      == "note,fee,ward,seen\n,,7,2027-01-04\n\"bin, \"\"big\"\"\",-250,3,2027-01-04\n"
        + ",-250,3,2027-01-04\n,,7,2027-01-05\n,0,9,2027-01-04\n,12,8,2027-01-04\n"
  })
}

test "a sample may have no records" with scenarios {
  with_tool(() => {
    write_file("in.csv", "note,id\n")
    expect run_command("plan fields in.csv -o out").exit_code == 0
    expect run_command("read out/layout.json out/records.bin").stdout == "note,id\n"
  })
}

test "with no records, the order is the declared one, and defaults are blanks and zeros"
    with scenarios {
  with_tool(() => {
    write_file("fields", "is_open: bool\npayment: u64?\nseen: date\nnote: text(3)\nstage: u16\n")
    write_file("in.csv", "is_open,payment,seen,note,stage\n")
    result = run_command("plan fields in.csv --out out")
    expect result.exit_code == 0 and result.stdout == """
      Records: 0
      Patterns of filled fields: 0
      Boundary: 8 bytes

      Bytes                    Records  File
      Original order, whole          0     0
      Original order, trimmed        0    24
      Proposed order, trimmed        0    24

      Against whole records, the file costs 24 bytes more.
      Against the original order trimmed, it saves nothing.

      Offset  Field    Type     Filled  Default
           0  is_open  bool          0  false
           8  payment  u64?          0  (blank)
          16  seen     date          0  1970-01-01
          20  note     text(3)       0  (blank)
          24  stage    u16           0  0

      """
  })
}

test "a file that's larger than whole records is reported as a cost" with scenarios {
  after_planning([dates], () => {
    expect read_file("dates/savings.txt") == """
      Records: 3
      Patterns of filled fields: 3
      Boundary: 4 bytes

      Bytes                    Records  File
      Original order, whole         36    36
      Original order, trimmed       16    43
      Proposed order, trimmed       12    39

      Against whole records, the file costs 3 bytes more.
      Against the original order trimmed, it saves 4 bytes (9.3%).

      Offset  Field   Type  Filled  Default
           0  ref     u32        2  1
           4  closed  date       1  2027-01-02
           8  opened  date       0  2027-01-09

      """
  })
}

test "bad input is reported with its place, and nothing is written" with scenarios {
  with_tool(() => {
    write_file("bad.csv", "note,id\n,1\n,65536\n")
    expect run_command("plan fields bad.csv -o out") == failure(
      1,
      `bad.csv:3: "id" must be a whole number from 0 to 65535 with no + or leading zeros`,
    )
    expect run_command("plan in.csv fields -o out") == failure(1, "in.csv:1: expected NAME: TYPE")
    expect run_command("plan fields nope -o out") == failure(2, "nope: no such file or folder")
    expect run_command("plan fields in.csv -o bad.csv") == failure(2, "bad.csv: it isn't a folder")
    expect read_file("out/records.bin") is none
  })
}

test "the number that stands for a blank is refused, before a later mistake" with scenarios {
  with_tool(() => {
    expect run_command("plan fields in.csv --out out").exit_code == 0
    before = snapshot("out")
    write_file("fields", "note: text(12)\nfee: i32?\nward: u8\nseen: date\n")
    write_file(
      "bad.csv",
      "note,fee,ward,seen\n,,7,2027-01-04\n\n,-2147483648,7,2027-01-04\n,,007,2027-01-04\n",
    )
    expect run_command("plan fields bad.csv --out out") == failure(
      1,
      `bad.csv:4: "fee" must be a whole number from -2147483647 to 2147483647 `
        + "with no + or leading zeros, or a blank",
    )
    expect snapshot("out") == before
  })
}

// ## Boundaries

test "the boundary can be chosen, and has to be a power of two" with scenarios {
  with_tool(() => {
    result = run_command("plan fields in.csv -o out --boundary 16")
    expect result.stdout.contains("Proposed order, trimmed       80   108\n")
    expect run_command("read out/layout.json out/records.bin") == CommandResult { stdout: sample }
    for boundary in [0, 12] {
      expect run_command("plan fields in.csv -o out --boundary {boundary}").exit_code == 2
    }
  })
}

test "a boundary that's too large is told the limit" with scenarios {
  with_tool(() => {
    expect run_command("plan fields in.csv -o out --boundary {1 << 33}")
      == failure(2, "--boundary: must be a power of two from 1 to 4294967296 (see --help)")
  })
}

test "a boundary is refused only if it breaks the rule that the message gives" with scenarios {
  boundary = (1 << each(0..40)) + each(-1, 0, 1)
  with_tool(() => {
    write_file("fields", "id: u16\n")
    write_file("in.csv", "id\n1\n")
    result = run_command("plan fields in.csv -o out --boundary {boundary}")
    if boundary.is_power_of_two() and boundary <= 4294967296 {
      expect result.exit_code == 0
      expect run_command("read out/layout.json out/records.bin").stdout == "id\n1\n"
    } else {
      expect result
        == failure(2, "--boundary: must be a power of two from 1 to 4294967296 (see --help)")
    }
  })
}

// ## Reading with the wrong layout

test "records aren't read with another run's layout" with scenarios {
  with_tool(() => {
    _ = run_command("plan fields in.csv -o a")
    _ = run_command("plan fields in.csv -o b --boundary 8")
    expect run_command("read a/layout.json b/records.bin")
      == failure(1, "b/records.bin: it was written with another layout")
    expect run_command("read a/layout.json in.csv")
      == failure(1, "in.csv: it isn't a file of shortened records")
    expect run_command("read in.csv a/records.bin").exit_code == 1
  })
}

test "values aren't put under the wrong headings if a layout's names are exchanged" with scenarios {
  with_tool(() => {
    write_file("fields", "paid: u8\nowed: u8\n")
    write_file("in.csv", "paid,owed\n0,0\n1,2\n")
    expect run_command("plan fields in.csv -o out").exit_code == 0
    layout = read_file("out/layout.json") else panic("plan wrote it")
    write_file(
      "other.json",
      layout.replace("paid", "?").replace("owed", "paid").replace("?", "owed"),
    )
    expect run_command("read other.json out/records.bin")
      == failure(1, "out/records.bin: it was written with another layout")
  })
}

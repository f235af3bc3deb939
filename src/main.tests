// These tests run the real main on a simulated machine.
import file_details
import io
import json
import random
import server/scenarios { CommandResult, read_file, read_file_bytes, run_command, write_file }
import ./testing/generators
import ./testing/inputs

pub const declared = "note: text(40)\nid: u16\n"
pub const sample = "note,id\n,1\n,2\n,3\n\"a, b\",4\n"
pub const output_names: List<Text> = ["layout.json", "records.bin", "savings.txt"]

pub fn with_tool(scene: fn()) {
  scenarios.run(main, autostart: false, files: [("fields", declared), ("in.csv", sample)], scene)
}

pub fn failure(exit_code: Int, message: Str) -> CommandResult {
  CommandResult { exit_code, stderr: "tails: {message}\n" }
}

// What `read` prints for one folder's records, by another's layout. It has to succeed.
pub fn csv_from(layout_folder: Str, records_folder: Str) -> Text {
  result = run_command("read {layout_folder}/layout.json {records_folder}/records.bin")
  expect result == CommandResult { stdout: result.stdout }
  result.stdout
}

pub fn set_access(path: Path, mode: Int, group: Int) {
  file_details.chown(path, none, group)
  file_details.chmod(path, mode)
  io.sync(path)  // Otherwise a power cut could undo the test's own change.
}

// A file, a folder or a link. `contents` is a file's bytes, or where a link leads.
pub data Entry { name: Text, kind: system.FileKind, mode: Int, group: Int, contents: List<u8>? }

// All that's in a folder and below it, at one moment.
pub data Snapshot { entries: List<Entry> }

// A folder that's missing has no entries.
pub fn snapshot(name: Str) -> Snapshot {
  folder: Path = "./{name}"
  if not io.exists(folder) { return Snapshot { entries: [] } }
  entries = io.walk(folder, _ => true).map(entry => {
    path = folder.inside(entry.name) else panic("it was listed")
    metadata = file_details.metadata(path, follow: false) else panic("it was listed")

    // read_file_bytes would find a file that has a hard link under only one of its names.
    contents: List<u8>? = match metadata.kind {
      :file => io.read(path)
      :link => file_details.link_target(path)
      else => none
    }

    Entry {
      name: entry.name,
      kind: metadata.kind,
      mode: metadata.mode,
      group: metadata.group,
      contents,
    }
  })

  Snapshot { entries }
}

// Just the contents of layout.json, records.bin and savings.txt, in that order.
pub fn Snapshot.outputs(self) -> List<List<u8>?> {
  output_names.map(name => @entries.first_where(entry => entry.name == name)?.contents)
}

// All but the contents. The kinds matter too, since a file that took the place of a link would be
// out of the folder that protected it.
pub fn Snapshot.access(self) -> List<Entry> {
  @entries.map(entry => Entry { ..entry, contents: none })
}

// A run of `plan` that reads NAME.fields and NAME.csv, and writes the folder NAME. No two have the
// same name, so a file's name means the same in every test.
pub data Month { name: Text, declared: Text, sample: Text, options: Text = "" }

// Runs the scene once these months have been planned, in order.
pub fn after_planning(months: [Month], scene: fn()) {
  with_tool(() => {
    for month in months {
      name = month.name
      write_file("{name}.fields", month.declared)
      write_file("{name}.csv", month.sample)
      result = run_command("plan {name}.fields {name}.csv --out {name} {month.options}".trim())
      expect result == CommandResult { stdout: result.stdout }
      expect read_file("{name}/savings.txt") == result.stdout
    }

    scene()
  })
}

// February keeps January's layout as it is, and March and April each add to it.
pub const jan = Month {
  name: "jan",
  declared: "ref: u32\nnotes: text(21)\nteam: text(8) =   # blank, though Roads is commoner\n"
    + "opens: text(5) = 09:00\n",
  sample: "ref,notes,team,opens\n1,,,09:00\n2,deep hole,Roads,10:30\n3,,Roads,10:30\n"
    + "4,,Roads,10:30\n5,,,10:30\n6,,Roads,09:00\n7,,,08:00\n",
}

pub const feb = Month {
  name: "feb",
  declared: jan.declared,
  sample: "opens,ref,team,notes\n09:00,11,,missed\n09:00,12,,missed\n09:00,13,,missed\n"
    + "09:00,14,Waste,missed\n09:00,1,,\n",
  options: "--keep jan/layout.json",
}

pub const mar = Month {
  name: "mar",
  declared: "officer: text(12)\nteam: text(8)\nref: u32\nstage: u8 = 1\nopens: text(5) = 09:00\n"
    + "notes: text(21)\n",
  sample: "ref,notes,team,opens,officer,stage\n21,,,09:00,,1\n22,,Roads,09:00,,2\n"
    + "23,,,09:00,,2\n24,late,,09:00,Officer 4,2\n",
  options: "--keep feb/layout.json",
}

pub const apr = Month {
  name: "apr",
  declared: "ref: u32\nnotes: text(21)\nteam: text(8)\nopens: text(5)\nofficer: text(12)\n"
    + "stage: u8\npayment: u64?\n",
  sample: "ref,notes,team,opens,officer,stage,payment\n31,,,09:00,,1,\n32,,,09:00,,1,900\n"
    + "33,,,09:00,,1,900\n",
  options: "--keep mar/layout.json",
}

// This renames one of January's fields, and the next two each rename its layout in their own way.
pub const renamed = Month {
  name: "renamed",
  declared: "ref: u32\nnotes: text(21)\nservice_team: text(8)\nopens: text(5) = 09:00\n",
  sample: "service_team,ref,notes,opens\n,11,,09:00\nWaste,12,missed,09:00\nRoads,13,,10:30\n"
    + ",14,,09:00\n",
  options: "--keep jan/layout.json --rename team=service_team",
}

pub const reused = Month {
  name: "reused",
  declared: "reference: u32\nsummary: text(21)\nservice_team: text(8)\nopens: text(5)\n"
    + "notes: text(40)\n",
  sample: "reference,summary,service_team,opens,notes\n21,,,09:00,\n"
    + "22,lamp out,Roads,09:00,rang back twice\n23,,Waste,09:00,\n",
  options: "--keep renamed/layout.json --rename notes=summary --rename ref=reference",
}

pub const swapped = Month {
  name: "swapped",
  declared: "ref: u32\nservice_team: text(21)\nnotes: text(8)\nopens: text(5)\n",
  sample: "ref,service_team,notes,opens\n31,Parks and Cemeteries,,09:00\n32,,late,09:00\n"
    + "33,,,09:00\n",
  options: "--keep renamed/layout.json --rename notes=service_team --rename service_team=notes",
}

// Another record, whose two dates have each other's names. The next month swaps them and adds
// fields with fixed defaults, and the one after keeps that layout.
pub const dates = Month {
  name: "dates",
  declared: "ref: u32\nopened: date\nclosed: date\n",
  sample: "ref,opened,closed\n1,2027-01-09,2027-01-02\n2,2027-01-09,2027-01-02\n"
    + "3,2027-01-09,2027-01-05\n",
}

pub const swap_dates = "--rename opened=closed --rename closed=opened"

pub const dates_swapped = Month {
  name: "dates_swapped",
  declared: dates.declared
    + "address: text(9) = Flat 2  # ground floor\n"
    + "pipe: text(3) = 12\"\n"
    + "note: text(20) =\t#\n"
    + "stage: u8 = 1#new\n",
  sample: "ref,opened,closed,address,pipe,note,stage\n"
    + "4,2027-02-02,2027-02-09,Flat 2,\"12\"\"\",,1\n"
    + "5,2027-02-03,2027-02-04,Flat #2,\"9\"\"\",\"\"\"late\"\"\",2\n"
    + "6,2027-02-05,2027-02-06,Flat 2,\"12\"\"\",,1\n",
  options: "--keep dates/layout.json {swap_dates}",
}

pub const dates_kept = Month {
  name: "dates_kept",
  declared: dates_swapped.declared,
  sample: "ref,opened,closed,address,pipe,note,stage\n"
    + "7,2027-03-02,2027-03-09,Flat 2,\"12\"\"\",,1\n"
    + "8,2027-03-03,2027-03-04,Flat 3,\"12\"\"\",,1\n",
  options: "--keep dates_swapped/layout.json",
}

test "plan writes its three files, and read gives the sample back" with scenarios {
  with_tool(() => {
    result = run_command("plan fields in.csv --out out")
    expect result.exit_code == 0 and result.stderr == ""
    expect read_file("out/savings.txt") == result.stdout
    expect result.stdout.contains("Proposed order, trimmed       46    74\n")
    expect read_file_bytes("out/records.bin")?.size == 74
    expect run_command("read out/layout.json out/records.bin") == CommandResult { stdout: sample }
  })
}

// Each of these needs care in CSV or in JSON.
const odd_names: List<Text> = ["a,b", "say \"hi\"", "x: u8", "back\\slash", "é", "tab\there", "="]

test "any sample reads back through the files, whatever its names and header order" (seed: u32)
    with scenarios {
  var rng = random.new(seed)
  var fields = generators.any_fields(1 + rng.below(odd_names.size), edit rng)
  for column, edit field in fields { field.name = odd_names[column] }
  rows = generators.any_rows(fields, rng.below(8), edit rng)
  header = generators.any_order(fields.size, edit rng)
  shuffled = inputs.csv_file(
    header.map(column => fields[column]),
    rows.map(row => header.map(column => row[column])),
  )

  with_tool(() => {
    write_file("fields", inputs.declarations_file(fields))
    write_file("in.csv", shuffled)
    expect run_command("plan fields in.csv -o out --boundary {1 << rng.below(5)}").exit_code == 0
    expect run_command("read out/layout.json out/records.bin")
      == CommandResult { stdout: inputs.csv_file(fields, rows) }
  })
}

test "the boundary can be chosen, and has to be a power of two" with scenarios {
  with_tool(() => {
    result = run_command("plan fields in.csv -o out --boundary 16")
    expect result.stdout.contains("Proposed order, trimmed       80   108\n")
    expect run_command("read out/layout.json out/records.bin") == CommandResult { stdout: sample }
    for boundary in [0, 12] {
      expect run_command("plan fields in.csv -o out --boundary {boundary}").exit_code == 2
    }
  })
}

test "a boundary that's too large is told the limit" with scenarios {
  with_tool(() => {
    expect run_command("plan fields in.csv -o out --boundary {1 << 33}")
      == failure(2, "--boundary: must be a power of two from 1 to 4294967296 (see --help)")
  })
}

test "a boundary is refused only if it breaks the rule that the message gives" with scenarios {
  boundary = (1 << each(0..40)) + each(-1, 0, 1)
  with_tool(() => {
    write_file("fields", "id: u16\n")
    write_file("in.csv", "id\n1\n")
    result = run_command("plan fields in.csv -o out --boundary {boundary}")
    if boundary.is_power_of_two() and boundary <= 4294967296 {
      expect result.exit_code == 0
      expect run_command("read out/layout.json out/records.bin").stdout == "id\n1\n"
    } else {
      expect result
        == failure(2, "--boundary: must be a power of two from 1 to 4294967296 (see --help)")
    }
  })
}

test "a sample may have no records" with scenarios {
  with_tool(() => {
    write_file("in.csv", "note,id\n")
    expect run_command("plan fields in.csv -o out").exit_code == 0
    expect run_command("read out/layout.json out/records.bin").stdout == "note,id\n"
  })
}

test "bad input is reported with its place, and nothing is written" with scenarios {
  with_tool(() => {
    write_file("bad.csv", "note,id\n,1\n,65536\n")
    expect run_command("plan fields bad.csv -o out") == failure(
      1,
      `bad.csv:3: "id" must be a whole number from 0 to 65535 with no + or leading zeros`,
    )
    expect run_command("plan in.csv fields -o out") == failure(1, "in.csv:1: expected NAME: TYPE")
    expect run_command("plan fields nope -o out") == failure(2, "nope: no such file or folder")
    expect run_command("plan fields in.csv -o bad.csv") == failure(2, "bad.csv: it isn't a folder")
    expect read_file("out/records.bin") is none
  })
}

test "a fixed default is saved in the layout, and a bad one is reported on its line"
    with scenarios {
  with_tool(() => {
    write_file("fields", "note: text(40) = a, b\nid: u16\n")
    expect run_command("plan fields in.csv -o out").stdout.ends_with("3  a, b\n")
    expect run_command("read out/layout.json out/records.bin") == CommandResult { stdout: sample }

    write_file("fields", "id: u16\nnote: text(1) = a, b\n")
    expect run_command("plan fields in.csv -o bad") == failure(
      1,
      `fields:2: the default of "note" must be text of at most 1 byte, with no NUL character`,
    )
    expect read_file("bad/records.bin") is none
  })
}

test "records aren't read with another run's layout" with scenarios {
  with_tool(() => {
    _ = run_command("plan fields in.csv -o a")
    _ = run_command("plan fields in.csv -o b --boundary 8")
    expect run_command("read a/layout.json b/records.bin")
      == failure(1, "b/records.bin: it was written with another layout")
    expect run_command("read a/layout.json in.csv")
      == failure(1, "in.csv: it isn't a file of shortened records")
    expect run_command("read in.csv a/records.bin").exit_code == 1
  })
}

test "values aren't put under the wrong headings if a layout's names are exchanged" with scenarios {
  with_tool(() => {
    write_file("fields", "paid: u8\nowed: u8\n")
    write_file("in.csv", "paid,owed\n0,0\n1,2\n")
    expect run_command("plan fields in.csv -o out").exit_code == 0
    layout = read_file("out/layout.json") else panic("plan wrote it")
    write_file(
      "other.json",
      layout.replace("paid", "?").replace("owed", "paid").replace("?", "owed"),
    )
    expect run_command("read other.json out/records.bin")
      == failure(1, "out/records.bin: it was written with another layout")
  })
}

const january_layout = `{"boundary":4,"fields":[`
  + `{"name":"ref","type":"u32","column":0,"offset":0,"size":4,"default":"1"},`
  + `{"name":"opens","type":"text(5)","column":3,"offset":4,"size":5,"default":"09:00"},`
  + `{"name":"team","type":"text(8)","column":2,"offset":9,"size":8,"default":""},`
  + `{"name":"notes","type":"text(21)","column":1,"offset":17,"size":21,"default":""}]}`

test "fixed defaults are used though others are commoner" with scenarios {
  after_planning([jan], () => {
    expect read_file("jan/layout.json") == "{json.pretty(january_layout)}\n"
    expect read_file("jan/savings.txt") == """
      Records: 7
      Patterns of filled fields: 5
      Boundary: 4 bytes

      Bytes                    Records  File
      Original order, whole        280   280
      Original order, trimmed      236   267
      Proposed order, trimmed      124   155

      Against whole records, the file saves 125 bytes (44.6%).
      Against the original order trimmed, it saves 112 bytes (41.9%).

      Offset  Field  Type      Filled  Default
           0  ref    u32            6  1
           4  opens  text(5)        5  09:00
           9  team   text(8)        4  (blank)
          17  notes  text(21)       1  (blank)

      """
  })
}

test "a default isn't cut short at a #" with scenarios {
  (name, size, cell) = each(("address", 9, "Flat #2"), ("colour", 7, "#ff0000"))
  after_planning([dates], () => {
    write_file("fields", "{dates.declared}{name}: text({size}) = {cell}\n")
    write_file("in.csv", "ref,opened,closed,{name}\n4,2027-02-02,2027-02-09,{cell}\n")
    expect run_command("plan fields in.csv --keep dates/layout.json --out refused") == failure(
      1,
      "fields:4: a default can't hold #. To start a comment, put a space on each side of the #",
    )
    expect not io.exists("refused")
  })
}

test "quotes don't become part of a default" with scenarios {
  after_planning([dates], () => {
    write_file("note.fields", "{dates.declared}note: text(9) = \"\"\n")
    write_file("note.csv", "ref,opened,closed,note\n4,2027-02-02,2027-02-09,\n")
    expect run_command("plan note.fields note.csv --keep dates/layout.json --out refused")
      == failure(
        1,
        `note.fields:4: write the default of "note" without quotes, or nothing for a blank`,
      )
    expect not io.exists("refused")
  })
}

test "a file that's larger than whole records is reported as a cost" with scenarios {
  after_planning([dates], () => {
    expect read_file("dates/savings.txt") == """
      Records: 3
      Patterns of filled fields: 3
      Boundary: 4 bytes

      Bytes                    Records  File
      Original order, whole         36    36
      Original order, trimmed       16    43
      Proposed order, trimmed       12    39

      Against whole records, the file costs 3 bytes more.
      Against the original order trimmed, it saves 4 bytes (9.3%).

      Offset  Field   Type  Filled  Default
           0  ref     u32        2  1
           4  closed  date       1  2027-01-02
           8  opened  date       0  2027-01-09

      """
  })
}

test "a fixed default ends at a comment, and keeps a lone quote mark" with scenarios {
  after_planning([dates, dates_swapped], () => {
    expect read_file("dates_swapped/savings.txt") == """
      Records: 3
      Patterns of filled fields: 2
      Boundary: 4 bytes

      Bytes                    Records  File
      Original order, whole        144   144
      Original order, trimmed       72    99
      Proposed order, trimmed       72    99

      Against whole records, the file saves 45 bytes (31.2%).
      Against the original order trimmed, it saves nothing.
      A fresh plan's file would take 87 bytes.

      Offset  Field    Type      Filled  Default
           0  ref      u32            3  1
           4  opened   date           3  2027-01-02
           8  closed   date           3  2027-01-09
          12  address  text(9)        1  Flat 2
          21  pipe     text(3)        1  12"
          24  note     text(20)       1  (blank)
          44  stage    u8             1  1

      """
  })
}

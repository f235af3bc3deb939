// Renaming a kept layout's fields with --rename.
import io
import json
import random
import server/scenarios { read_file, read_file_bytes, run_command, write_file }
import ../declarations { Field }
import ../main {
  after_planning, csv_from, dates, dates_kept, dates_swapped, failure, jan, renamed, reused,
  snapshot, swap_dates, swapped, with_tool,
}
import ../testing/generators
import ../testing/inputs
import ../testing/models

test "a renamed field has its new name in the report and the header" with scenarios {
  after_planning([jan, renamed], () => {
    expect read_file("renamed/savings.txt") == """
      Records: 4
      Patterns of filled fields: 3
      Boundary: 4 bytes

      Bytes                    Records  File
      Original order, whole        160   160
      Original order, trimmed       68    96
      Proposed order, trimmed       68    96

      Against whole records, the file saves 64 bytes (40.0%).
      Against the original order trimmed, it saves nothing.
      A fresh plan's file would take 92 bytes.

      Offset  Field         Type      Filled  Default
           0  ref           u32            4  1
           4  opens         text(5)        1  09:00
           9  service_team  text(8)        2  (blank)
          17  notes         text(21)       1  (blank)

      """
    expect csv_from("renamed", "renamed") == """
      ref,notes,service_team,opens
      11,,,09:00
      12,missed,Waste,09:00
      13,,Roads,10:30
      14,,,09:00

      """
  })
}

test "a new field may take a name that's freed in the same run" with scenarios {
  after_planning([jan, renamed, reused], () => {
    expect read_file("reused/savings.txt") == """
      Records: 3
      Patterns of filled fields: 3
      Boundary: 4 bytes

      Bytes                    Records  File
      Original order, whole        240   240
      Original order, trimmed      104   131
      Proposed order, trimmed      104   131

      Against whole records, the file saves 109 bytes (45.4%).
      Against the original order trimmed, it saves nothing.
      A fresh plan's file would take 115 bytes.

      Offset  Field         Type      Filled  Default
           0  reference     u32            3  1
           4  opens         text(5)        0  09:00
           9  service_team  text(8)        2  (blank)
          17  summary       text(21)       1  (blank)
          40  notes         text(40)       1  (blank)

      """
    expect csv_from("reused", "reused") == """
      reference,summary,service_team,opens,notes
      21,,,09:00,
      22,lamp out,Roads,09:00,rang back twice
      23,,Waste,09:00,

      """
  })
}

test "a renamed layout is kept byte for byte, if nothing more is renamed" with scenarios {
  option = each("", " --rename service_team=service_team")
  after_planning([jan, renamed], () => {
    command = "plan renamed.fields renamed.csv --keep renamed/layout.json{option} -o again"
    expect run_command(command).exit_code == 0
    expect snapshot("again").outputs() == snapshot("renamed").outputs()
  })
}

test "old records are read under the new names, but new ones aren't with an old layout"
    with scenarios {
  after_planning([jan, renamed, reused, swapped], () => {
    rows = csv_from("jan", "jan").trim_prefix("ref,notes,team,opens\n")
    expect csv_from("renamed", "jan") == "ref,notes,service_team,opens\n{rows}"
    expect csv_from("swapped", "jan") == "ref,service_team,notes,opens\n{rows}"
    expect csv_from("reused", "jan")
      == "reference,summary,service_team,opens,notes\n{rows.replace("\n", ",\n")}"
    for (layout, records) in [
      ("jan", "renamed"),
      ("renamed", "swapped"),
      ("reused", "swapped"),
      ("swapped", "reused"),
    ] {
      expect run_command("read {layout}/layout.json {records}/records.bin")
        == failure(1, "{records}/records.bin: it was written with another layout")
    }
  })
}

test "names that are exchanged by hand in a renamed layout are still noticed" with scenarios {
  names = ["reference", "summary", "service_team", "opens", "notes"]
  first = each(1..5)
  (one, other) = (`"name": "` + names[first], `"name": "` + names[each(0..first)])
  after_planning([jan, renamed, reused], () => {
    layout = read_file("reused/layout.json") else panic("plan wrote it")
    write_file("other.json", layout.replace(one, "?").replace(other, one).replace("?", other))
    for month in ["jan", "renamed", "reused"] {
      result = run_command("read other.json {month}/records.bin")
      expect result.exit_code == 1 and result.stdout == ""
    }
  })
}

test "a rename that's refused says why, and leaves every file as it was" with scenarios {
  folder = each("refused", "reused")
  (options, refusal) = each(
    (
      "--keep jan/layout.json --rename team=service_team --rename crew=gang",
      failure(1, `jan/layout.json: there's no field "crew" to rename`),
    ),
    (
      "--keep renamed/layout.json --rename notes=opens",
      failure(1, `renamed/layout.json: two fields would be named "opens"`),
    ),
    (
      "--keep jan/layout.json --rename team=crew",
      failure(1, `renamed.fields: "crew" is in the kept layout, but isn't declared`),
    ),
    (
      "--keep jan/layout.json --rename team=notes --rename notes=service_team",
      failure(1, `renamed.fields: "service_team" must keep its type, text(21)`),
    ),
    ("--rename team=service_team", failure(2, "--rename needs --keep (see --help)")),
  )
  after_planning([jan, renamed, reused], () => {
    before = ["jan", "renamed", folder].map(name => snapshot(name))
    expect run_command("plan renamed.fields renamed.csv {options} --out {folder}") == refusal
    expect ["jan", "renamed", folder].map(name => snapshot(name)) == before
  })
}

test "--rename needs an = between two names, and takes each OLD once" with scenarios {
  (renames, message) = each(
    (each("id", "=id", "=", "==id"), "--rename takes NAME=VALUE"),
    ("id=", "--rename needs a name after its ="),
    (
      "id={each("id", "key")} --rename id={each("id", "key")}",
      "--rename is given the same OLD twice",
    ),
  )
  with_tool(() => {
    expect run_command("plan fields in.csv -o old").exit_code == 0
    expect run_command("plan fields in.csv --keep old/layout.json --rename {renames} -o new")
      == failure(2, "{message} (see --help)")
    expect not io.exists("new")
  })
}

test "OLD ends at the first =" with scenarios {
  with_tool(() => {
    expect run_command("plan fields in.csv -o old").exit_code == 0
    write_file("fields", "note: text(40)\na=b: u16\n")
    write_file("in.csv", "note,a=b\n,7\n")
    expect run_command("plan fields in.csv --keep old/layout.json --rename id=a=b -o new").exit_code
      == 0
    expect csv_from("new", "new") == "note,a=b\n,7\n"
    expect run_command("plan fields in.csv --keep new/layout.json --rename a=b=id -o next")
      == failure(1, `new/layout.json: there's no field "a" to rename`)
  })
}

// Plans these rows with the layout of the month before, in the folder `{line}{month}`.
fn plan_month(
  line: Str,
  month: Int,
  fields: [Field],
  rows: [List<Text>],
  options: Str,
) -> List<u8> {
  write_file("fields", inputs.declarations_file(fields))
  write_file("in.csv", inputs.csv_file(fields, rows))
  keep: Text = if month == 0 { "" } else { " --keep {line}{month - 1}/layout.json" }
  expect run_command("plan fields in.csv -o {line}{month}{keep}{options}").exit_code == 0
  read_file_bytes("{line}{month}/records.bin") else panic("plan wrote it")
}

test "renames change no stored record, and every month reads back under the last names" (seed: u32)
    with scenarios {
  var rng = random.new(seed)
  with_tool(() => {
    var plain = generators.any_fields(1 + rng.below(4), edit rng)
    var fields = copy plain, samples_by_month = List<List<List<Text>>>()
    var earlier_names = List<Text>()
    for month in 0..4 {
      var options = ""
      if month > 0 {
        // A pair that has just swapped names can't swap again.
        names = fields.map(field => field.name)
        var new_names = generators.any_new_names(fields, edit rng)
        while models.swaps_twice(earlier_names, names, new_names) {
          new_names = generators.any_new_names(fields, edit rng)
        }

        earlier_names = names
        for column, name in new_names {
          options.add(" --rename {fields[column].name}={name}")
          fields[column].name = name
        }

        added = generators.any_fields(1, edit rng)[0]
        if added.field_type.may_be_blank() {
          plain.push(Field { ..added, name: "f{plain.size}" })
          fields.push(plain[plain.size - 1])
        }
      }

      rows = generators.any_rows(fields, rng.below(6), edit rng)
      samples_by_month.push(rows)
      file = plan_month("renamed", month, fields, rows, options)
      plain_file = plan_month("plain", month, plain, rows, "")
      expect file[..file.size - 8] == plain_file[..plain_file.size - 8]
    }

    for month, rows in samples_by_month {
      whole = rows.map(row => row + fields[row.size..].map(_ => ""))
      expect csv_from("renamed3", "renamed{month}") == inputs.csv_file(fields, whole)
    }
  })
}

// ## Swaps

test "two fields may swap names" with scenarios {
  after_planning([jan, renamed, swapped], () => {
    expect read_file("swapped/savings.txt") == """
      Records: 3
      Patterns of filled fields: 3
      Boundary: 4 bytes

      Bytes                    Records  File
      Original order, whole        120   120
      Original order, trimmed       64    91
      Proposed order, trimmed       64    91

      Against whole records, the file saves 29 bytes (24.1%).
      Against the original order trimmed, it saves nothing.
      A fresh plan's file would take 79 bytes.

      Offset  Field         Type      Filled  Default
           0  ref           u32            3  1
           4  opens         text(5)        0  09:00
           9  notes         text(8)        1  (blank)
          17  service_team  text(21)       1  (blank)

      """
  })
}

test "swapped names stay swapped when their layout is kept" with scenarios {
  after_planning([dates, dates_swapped, dates_kept], () => {
    expect read_file("dates_kept/savings.txt") == """
      Records: 2
      Patterns of filled fields: 2
      Boundary: 4 bytes

      Bytes                    Records  File
      Original order, whole         96    96
      Original order, trimmed       36    62
      Proposed order, trimmed       36    62

      Against whole records, the file saves 34 bytes (35.4%).
      Against the original order trimmed, it saves nothing.
      A fresh plan's file would take 50 bytes.

      Offset  Field    Type      Filled  Default
           0  ref      u32            2  1
           4  opened   date           2  2027-01-02
           8  closed   date           2  2027-01-09
          12  address  text(9)        1  Flat 2
          21  pipe     text(3)        0  12"
          24  note     text(20)       0  (blank)
          44  stage    u8             0  1

      """
  })
}

test "records from before a swap are read under the swapped names" with scenarios {
  after_planning([dates, dates_swapped, dates_kept], () => {
    expect csv_from("dates_kept", "dates")
      == "ref,closed,opened,address,pipe,note,stage\n"
        + "1,2027-01-09,2027-01-02,Flat 2,\"12\"\"\",,1\n"
        + "2,2027-01-09,2027-01-02,Flat 2,\"12\"\"\",,1\n"
        + "3,2027-01-09,2027-01-05,Flat 2,\"12\"\"\",,1\n"
  })
}

test "a swap that's left in a later month's command is refused" with scenarios {
  layout = each("dates_swapped/layout.json", "dates_kept/layout.json")
  after_planning([dates, dates_swapped, dates_kept], () => {
    command = "plan dates_kept.fields dates_kept.csv --keep {layout} {swap_dates} --out refused"
    expect run_command(command) == failure(
      1,
      "{layout}: \"closed\" and \"opened\" swapped names in the latest rename, "
        + "and can't swap again",
    )
    expect not io.exists("refused")
  })
}

test "a pair may swap again once another rename has come between" with scenarios {
  compact = `{"boundary":1,"renamed":[`
    + `{"field_count":3,"renames":[{"column":0,"old_name":"a","new_name":"b"},`
    + `{"column":1,"old_name":"b","new_name":"a"}]},`
    + `{"field_count":3,"renames":[{"column":2,"old_name":"c","new_name":"d"}]}],"fields":[`
    + `{"name":"b","type":"u8","column":0,"offset":0,"size":1,"default":"0"},`
    + `{"name":"a","type":"u8","column":1,"offset":1,"size":1,"default":"0"},`
    + `{"name":"d","type":"u8","column":2,"offset":2,"size":1,"default":"0"}]}`
  with_tool(() => {
    write_file("old/layout.json", "{json.pretty(compact)}\n")
    write_file("fields", "a: u8\nb: u8\nd: u8\n")
    write_file("in.csv", "a,b,d\n1,0,0\n1,2,0\n0,0,0\n")
    result =
      run_command("plan fields in.csv --keep old/layout.json --rename a=b --rename b=a --out out")
    expect result.exit_code == 0 and result.stdout == """
      Records: 3
      Patterns of filled fields: 3
      Boundary: 1 byte

      Bytes                    Records  File
      Original order, whole          9     9
      Original order, trimmed        3    30
      Proposed order, trimmed        3    30

      Against whole records, the file costs 21 bytes more.
      Against the original order trimmed, it saves nothing.
      A fresh plan's file would take 30 bytes.

      Offset  Field  Type  Filled  Default
           0  a      u8         2  0
           1  b      u8         1  0
           2  d      u8         0  0

      """
  })
}

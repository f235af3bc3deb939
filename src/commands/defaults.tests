// Defaults that the declarations fix.
import io
import json
import server/scenarios { CommandResult, read_file, run_command, write_file }
import ../main { after_planning, dates, dates_swapped, failure, jan, sample, with_tool }

const january_layout = `{"boundary":4,"fields":[`
  + `{"name":"ref","type":"u32","column":0,"offset":0,"size":4,"default":"1"},`
  + `{"name":"opens","type":"text(5)","column":3,"offset":4,"size":5,"default":"09:00"},`
  + `{"name":"team","type":"text(8)","column":2,"offset":9,"size":8,"default":""},`
  + `{"name":"notes","type":"text(21)","column":1,"offset":17,"size":21,"default":""}]}`

test "fixed defaults are used though others are commoner" with scenarios {
  after_planning([jan], () => {
    expect read_file("jan/layout.json") == "{json.pretty(january_layout)}\n"
    expect read_file("jan/savings.txt") == """
      Records: 7
      Patterns of filled fields: 5
      Boundary: 4 bytes

      Bytes                    Records  File
      Original order, whole        280   280
      Original order, trimmed      236   267
      Proposed order, trimmed      124   155

      Against whole records, the file saves 125 bytes (44.6%).
      Against the original order trimmed, it saves 112 bytes (41.9%).

      Offset  Field  Type      Filled  Default
           0  ref    u32            6  1
           4  opens  text(5)        5  09:00
           9  team   text(8)        4  (blank)
          17  notes  text(21)       1  (blank)

      """
  })
}

test "a fixed default is saved in the layout, and a bad one is reported on its line"
    with scenarios {
  with_tool(() => {
    write_file("fields", "note: text(40) = a, b\nid: u16\n")
    expect run_command("plan fields in.csv -o out").stdout.ends_with("3  a, b\n")
    expect run_command("read out/layout.json out/records.bin") == CommandResult { stdout: sample }

    write_file("fields", "id: u16\nnote: text(1) = a, b\n")
    expect run_command("plan fields in.csv -o bad") == failure(
      1,
      `fields:2: the default of "note" must be text of at most 1 byte, with no NUL character`,
    )
    expect read_file("bad/records.bin") is none
  })
}

test "a fixed default ends at a comment, and keeps a lone quote mark" with scenarios {
  after_planning([dates, dates_swapped], () => {
    expect read_file("dates_swapped/savings.txt") == """
      Records: 3
      Patterns of filled fields: 2
      Boundary: 4 bytes

      Bytes                    Records  File
      Original order, whole        144   144
      Original order, trimmed       72    99
      Proposed order, trimmed       72    99

      Against whole records, the file saves 45 bytes (31.2%).
      Against the original order trimmed, it saves nothing.
      A fresh plan's file would take 87 bytes.

      Offset  Field    Type      Filled  Default
           0  ref      u32            3  1
           4  opened   date           3  2027-01-02
           8  closed   date           3  2027-01-09
          12  address  text(9)        1  Flat 2
          21  pipe     text(3)        1  12"
          24  note     text(20)       1  (blank)
          44  stage    u8             1  1

      """
  })
}

test "a default isn't cut short at a #" with scenarios {
  (name, size, cell) = each(("address", 9, "Flat #2"), ("colour", 7, "#ff0000"))
  after_planning([dates], () => {
    write_file("fields", "{dates.declared}{name}: text({size}) = {cell}\n")
    write_file("in.csv", "ref,opened,closed,{name}\n4,2027-02-02,2027-02-09,{cell}\n")
    expect run_command("plan fields in.csv --keep dates/layout.json --out refused") == failure(
      1,
      "fields:4: a default can't hold #. To start a comment, put a space on each side of the #",
    )
    expect not io.exists("refused")
  })
}

test "quotes don't become part of a default" with scenarios {
  after_planning([dates], () => {
    write_file("note.fields", "{dates.declared}note: text(9) = \"\"\n")
    write_file("note.csv", "ref,opened,closed,note\n4,2027-02-02,2027-02-09,\n")
    expect run_command("plan note.fields note.csv --keep dates/layout.json --out refused")
      == failure(
        1,
        `note.fields:4: write the default of "note" without quotes, or nothing for a blank`,
      )
    expect not io.exists("refused")
  })
}

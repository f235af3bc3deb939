// Files that earlier versions wrote, which have to read as they did.
import json
import server/scenarios { CommandResult, read_file, read_file_bytes, run_command, write_file }
import ../main { csv_from, snapshot, with_tool }
import ../testing/inputs

test "files from before layouts could grow are still written, read and kept" with scenarios {
  compact = `{"boundary":2,"fields":[`
    + `{"name":"id","type":"u16","column":1,"offset":0,"size":2,"default":"1"},`
    + `{"name":"note","type":"text(6)","column":0,"offset":2,"size":6,"default":""}]}`
  hex = "5441494c5320310a020003006869000000000001040300000000000000f797e7f6984780de"
  (layout, records) = ("{json.pretty(compact)}\n", inputs.hex_bytes(hex))
  with_tool(() => {
    write_file("fields", "note: text(6)\nid: u16\n")
    write_file("in.csv", "note,id\n,1\n,2\nhi,3\n")
    expect run_command("plan fields in.csv -o old").exit_code == 0
    expect read_file("old/layout.json") == layout and read_file_bytes("old/records.bin") == records

    write_file("fields", "is_open: bool = true\nnote: text(6)\nid: u16\n")
    write_file("in.csv", "note,id,is_open\n")
    expect run_command("plan fields in.csv --keep old/layout.json -o new").exit_code == 0
    expect run_command("read new/layout.json old/records.bin")
      == CommandResult { stdout: "note,id,is_open\n,1,true\n,2,true\nhi,3,true\n" }
  })
}

test "a # or quotes may still be the commonest value, and an old layout's default" with scenarios {
  compact = `{"boundary":1,"fields":[`
    + `{"name":"a","type":"text(4)","column":0,"offset":0,"size":4,"default":"\"\""},`
    + `{"name":"b","type":"text(4)","column":1,"offset":4,"size":4,"default":"#1"}]}`
  records = inputs.hex_bytes(
    "5441494c5320310a78000000222200007900000000040803000000000000005fe1544607279ff9"
  )
  rows = [`a,b`, `"""""",#1`, `x,#1`, `"""""",y`, ""].join("\n")
  option = each("", " --keep old/layout.json")
  with_tool(() => {
    write_file("old/layout.json", "{json.pretty(compact)}\n")
    write_file("old/records.bin", records)
    expect csv_from("old", "old") == rows

    write_file("fields", "a: text(4)\nb: text(4)\n")
    write_file("in.csv", rows)
    expect run_command("plan fields in.csv -o new{option}").exit_code == 0
    expect snapshot("new").outputs()[..2] == snapshot("old").outputs()[..2]
  })
}

test "a layout that has already swapped twice still reads its records, and is kept" with scenarios {
  compact = `{"boundary":1,"renamed":[`
    + `{"field_count":2,"renames":[{"column":0,"old_name":"a","new_name":"b"},`
    + `{"column":1,"old_name":"b","new_name":"a"}]},`
    + `{"field_count":2,"renames":[{"column":0,"old_name":"b","new_name":"a"},`
    + `{"column":1,"old_name":"a","new_name":"b"}]}],"fields":[`
    + `{"name":"a","type":"u8","column":0,"offset":0,"size":1,"default":"1"},`
    + `{"name":"b","type":"u8","column":1,"offset":1,"size":1,"default":"2"}]}`
  (hex, rows) = each(
    ("5441494c5320310a0304000202000000000000003e779fc42b25c75c", "a,b\n1,2\n3,4\n"),
    ("5441494c5320310a0201040302020200000000000000aac58af718aefcd7", "a,b\n2,1\n4,3\n"),
    ("5441494c5320310a030400020200000000000000a40aab88a4215316", "a,b\n1,2\n3,4\n"),
  )
  with_tool(() => {
    write_file("old/layout.json", "{json.pretty(compact)}\n")
    write_file("old/records.bin", inputs.hex_bytes(hex))
    write_file("fields", "a: u8\nb: u8\n")
    write_file("in.csv", "a,b\n")
    expect run_command("plan fields in.csv --keep old/layout.json -o new").exit_code == 0
    expect read_file("new/layout.json") == read_file("old/layout.json")
    expect csv_from("old", "old") == rows and csv_from("new", "old") == rows
  })
}

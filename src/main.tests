// The helpers that the tests in commands/ share. Those run the real main on a simulated machine.
import file_details
import io
import server/scenarios { CommandResult, read_file, run_command, write_file }

pub const declared = "note: text(40)\nid: u16\n"
pub const sample = "note,id\n,1\n,2\n,3\n\"a, b\",4\n"
pub const output_names: List<Text> = ["layout.json", "records.bin", "savings.txt"]

// Runs the scene on a machine that has `declared` in the file fields, and `sample` in in.csv.
pub fn with_tool(scene: fn()) {
  scenarios.run(main, autostart: false, files: [("fields", declared), ("in.csv", sample)], scene)
}

pub fn failure(exit_code: Int, message: Str) -> CommandResult {
  CommandResult { exit_code, stderr: "tails: {message}\n" }
}

// What `read` prints for one folder's records, by another's layout. It has to succeed.
pub fn csv_from(layout_folder: Str, records_folder: Str) -> Text {
  result = run_command("read {layout_folder}/layout.json {records_folder}/records.bin")
  expect result == CommandResult { stdout: result.stdout }
  result.stdout
}

pub fn set_access(path: Path, mode: Int, group: Int) {
  file_details.chown(path, none, group)
  file_details.chmod(path, mode)
  io.sync(path)  // Otherwise a power cut could undo the test's own change.
}

// ## A folder's files

// A file, a folder or a link. `contents` is a file's bytes, or where a link leads.
pub data Entry { name: Text, kind: system.FileKind, mode: Int, group: Int, contents: List<u8>? }

// All that's in a folder and below it, at one moment.
pub data Snapshot { entries: List<Entry> }

// A folder that's missing has no entries.
pub fn snapshot(name: Str) -> Snapshot {
  folder: Path = "./{name}"
  if not io.exists(folder) { return Snapshot { entries: [] } }
  entries = io.walk(folder, _ => true).map(entry => {
    path = folder.inside(entry.name) else panic("it was listed")
    metadata = file_details.metadata(path, follow: false) else panic("it was listed")

    // read_file_bytes would find a file that has a hard link under only one of its names.
    contents: List<u8>? = match metadata.kind {
      :file => io.read(path)
      :link => file_details.link_target(path)
      else => none
    }

    Entry {
      name: entry.name,
      kind: metadata.kind,
      mode: metadata.mode,
      group: metadata.group,
      contents,
    }
  })

  Snapshot { entries }
}

// Just the contents of layout.json, records.bin and savings.txt, in that order.
pub fn Snapshot.outputs(self) -> List<List<u8>?> {
  output_names.map(name => @entries.first_where(entry => entry.name == name)?.contents)
}

// All but the contents. The kinds matter too, since a file that took the place of a link would be
// out of the folder that protected it.
pub fn Snapshot.access(self) -> List<Entry> {
  @entries.map(entry => Entry { ..entry, contents: none })
}

// ## Earlier months

// A run of `plan` that reads NAME.fields and NAME.csv, and writes the folder NAME. No two have the
// same name, so a file's name means the same in every test.
pub data Month { name: Text, declared: Text, sample: Text, options: Text = "" }

// Runs the scene once these months have been planned, in order.
pub fn after_planning(months: [Month], scene: fn()) {
  with_tool(() => {
    for month in months {
      name = month.name
      write_file("{name}.fields", month.declared)
      write_file("{name}.csv", month.sample)
      result = run_command("plan {name}.fields {name}.csv --out {name} {month.options}".trim())
      expect result == CommandResult { stdout: result.stdout }
      expect read_file("{name}/savings.txt") == result.stdout
    }

    scene()
  })
}

// February keeps January's layout as it is, and March and April each add to it.
pub const jan = Month {
  name: "jan",
  declared: "ref: u32\nnotes: text(21)\nteam: text(8) =   # blank, though Roads is commoner\n"
    + "opens: text(5) = 09:00\n",
  sample: "ref,notes,team,opens\n1,,,09:00\n2,deep hole,Roads,10:30\n3,,Roads,10:30\n"
    + "4,,Roads,10:30\n5,,,10:30\n6,,Roads,09:00\n7,,,08:00\n",
}

pub const feb = Month {
  name: "feb",
  declared: jan.declared,
  sample: "opens,ref,team,notes\n09:00,11,,missed\n09:00,12,,missed\n09:00,13,,missed\n"
    + "09:00,14,Waste,missed\n09:00,1,,\n",
  options: "--keep jan/layout.json",
}

pub const mar = Month {
  name: "mar",
  declared: "officer: text(12)\nteam: text(8)\nref: u32\nstage: u8 = 1\nopens: text(5) = 09:00\n"
    + "notes: text(21)\n",
  sample: "ref,notes,team,opens,officer,stage\n21,,,09:00,,1\n22,,Roads,09:00,,2\n"
    + "23,,,09:00,,2\n24,late,,09:00,Officer 4,2\n",
  options: "--keep feb/layout.json",
}

pub const apr = Month {
  name: "apr",
  declared: "ref: u32\nnotes: text(21)\nteam: text(8)\nopens: text(5)\nofficer: text(12)\n"
    + "stage: u8\npayment: u64?\n",
  sample: "ref,notes,team,opens,officer,stage,payment\n31,,,09:00,,1,\n32,,,09:00,,1,900\n"
    + "33,,,09:00,,1,900\n",
  options: "--keep mar/layout.json",
}

// This renames one of January's fields, and the next two each rename its layout in their own way.
pub const renamed = Month {
  name: "renamed",
  declared: "ref: u32\nnotes: text(21)\nservice_team: text(8)\nopens: text(5) = 09:00\n",
  sample: "service_team,ref,notes,opens\n,11,,09:00\nWaste,12,missed,09:00\nRoads,13,,10:30\n"
    + ",14,,09:00\n",
  options: "--keep jan/layout.json --rename team=service_team",
}

pub const reused = Month {
  name: "reused",
  declared: "reference: u32\nsummary: text(21)\nservice_team: text(8)\nopens: text(5)\n"
    + "notes: text(40)\n",
  sample: "reference,summary,service_team,opens,notes\n21,,,09:00,\n"
    + "22,lamp out,Roads,09:00,rang back twice\n23,,Waste,09:00,\n",
  options: "--keep renamed/layout.json --rename notes=summary --rename ref=reference",
}

pub const swapped = Month {
  name: "swapped",
  declared: "ref: u32\nservice_team: text(21)\nnotes: text(8)\nopens: text(5)\n",
  sample: "ref,service_team,notes,opens\n31,Parks and Cemeteries,,09:00\n32,,late,09:00\n"
    + "33,,,09:00\n",
  options: "--keep renamed/layout.json --rename notes=service_team --rename service_team=notes",
}

// Another record, whose two dates have each other's names. The next month swaps them and adds
// fields with fixed defaults, and the one after keeps that layout.
pub const dates = Month {
  name: "dates",
  declared: "ref: u32\nopened: date\nclosed: date\n",
  sample: "ref,opened,closed\n1,2027-01-09,2027-01-02\n2,2027-01-09,2027-01-02\n"
    + "3,2027-01-09,2027-01-05\n",
}

pub const swap_dates = "--rename opened=closed --rename closed=opened"

pub const dates_swapped = Month {
  name: "dates_swapped",
  declared: dates.declared
    + "address: text(9) = Flat 2  # ground floor\n"
    + "pipe: text(3) = 12\"\n"
    + "note: text(20) =\t#\n"
    + "stage: u8 = 1#new\n",
  sample: "ref,opened,closed,address,pipe,note,stage\n"
    + "4,2027-02-02,2027-02-09,Flat 2,\"12\"\"\",,1\n"
    + "5,2027-02-03,2027-02-04,Flat #2,\"9\"\"\",\"\"\"late\"\"\",2\n"
    + "6,2027-02-05,2027-02-06,Flat 2,\"12\"\"\",,1\n",
  options: "--keep dates/layout.json {swap_dates}",
}

pub const dates_kept = Month {
  name: "dates_kept",
  declared: dates_swapped.declared,
  sample: "ref,opened,closed,address,pipe,note,stage\n"
    + "7,2027-03-02,2027-03-09,Flat 2,\"12\"\"\",,1\n"
    + "8,2027-03-03,2027-03-04,Flat 3,\"12\"\"\",,1\n",
  options: "--keep dates_swapped/layout.json",
}

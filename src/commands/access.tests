// Who may read the files that a run saves, and which files it may replace.
import file_details
import io
import server/scenarios { main_host, read_file, run_command }
import ../main { failure, output_names, set_access, snapshot, with_tool }

// A file's mode and group.
fn access_to(path: Path) -> (Int, Int) {
  metadata = file_details.metadata(path, follow: true) else panic("{path} is there")
  (metadata.mode, metadata.group)
}

test "planning again leaves a private report private" with scenarios {
  (mode, group) = each((0o600, 0), (0o640, 50), (0o2640, 50))
  with_tool(() => {
    expect run_command("plan fields in.csv -o out").exit_code == 0
    set_access("out/savings.txt", mode, group)
    expect run_command("plan fields in.csv -o out").exit_code == 0
    expect access_to("out/savings.txt") == (mode, group)
  })
}

test "each file keeps any mode and group, wherever it's linked to" (
  wanted: [(u16, u8, Bool); 3],
  is_kept: Bool,
) with scenarios {
  with_tool(() => {
    expect run_command("plan fields in.csv -o first --boundary 8").exit_code == 0
    expect run_command("plan fields in.csv -o out").exit_code == 0
    io.make_folders("out/private")
    for at, (mode, group, is_linked) in wanted {
      name = output_names[at]
      set_access("out/{name}", Int((mode & 0o7777) | 0o600), group)
      if is_linked {
        io.rename("out/{name}", "out/private/{name}")
        file_details.make_symlink_below(io.Folder.open_to_edit("out"), name, "private/{name}")
      }
    }

    before = snapshot("out").access()
    option = if is_kept { "--keep first/layout.json" } else { "--boundary 8" }
    expect run_command("plan fields in.csv -o out {option}").exit_code == 0
    expect io.read("out/records.bin") == io.read("first/records.bin")
    expect snapshot("out").access() == before
  })
}

test "whatever stops a run, it opens no file to others, and nor does the next" with scenarios {
  with_tool(() => {
    expect run_command("plan fields in.csv -o out").exit_code == 0
    for name in output_names { set_access("out/{name}", 0o640, 50) }
    before = snapshot("out").access()

    _ = simulate(() => run_command("plan fields in.csv -o out --boundary 8"))
    for name in io.list_names("out") {
      access = access_to("out/{name}")
      expect access == (0o640, 50) or access.0 == 0o600
    }

    expect run_command("plan fields in.csv -o out --boundary 8").exit_code == 0
    expect snapshot("out").access() == before
  })
}

test "a run fails if its user can't give a file its group" with scenarios {
  (name, mode) = (each(output_names), each(0o640, 0o604, 0o644))
  with_tool(() => {
    main_host().edit_disk(disk => { disk.user = 1000 })
    expect run_command("plan fields in.csv -o out").exit_code == 0
    main_host().edit_disk(disk => { disk.user = 0 })
    set_access("out/{name}", mode, 50)
    main_host().edit_disk(disk => { disk.user = 1000 })

    expect run_command("plan fields in.csv -o out") == failure(2, "out/{name}: access is denied")
    expect access_to("out/{name}") == (mode, 50)
  })
}

test "a read-only layout or records.bin stops a run, and a read-only report is replaced"
    with scenarios {
  name = each(output_names)
  with_tool(() => {
    expect run_command("plan fields in.csv -o out").exit_code == 0
    file_details.chmod("out/{name}", 0o400)
    before = snapshot("out")
    result = run_command("plan fields in.csv -o out --boundary 8")
    if name == "savings.txt" {
      expect read_file("out/savings.txt") == result.stdout
        and snapshot("out").access() == before.access()
    } else {
      expect result == failure(2, "out/{name}: access is denied") and snapshot("out") == before
    }
  })
}

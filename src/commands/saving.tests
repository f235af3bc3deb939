// Replacing a folder's files: all three or none, whatever gets in the way.
import file_details
import io
import system { FakeDisk }
import server/scenarios {
  CommandResult, check_concurrent, main_host, read_file, run_command, write_file,
}
import ../main {
  after_planning, csv_from, declared, failure, feb, jan, mar, output_names, sample, set_access,
  snapshot, with_tool,
}

test "an input is never replaced" with scenarios {
  name = each(output_names) + each("", ".tails-new", ".tails-old")
  (contents, operands) = each((sample, "fields {name}"), (declared, "{name} in.csv"))
  with_tool(() => {
    write_file(name, contents)
    expect run_command("plan {operands} -o .")
      == failure(2, "./{name} is an input, so it can't be replaced")
    expect read_file(name) == contents
  })
}

test "a kept layout is never replaced" with scenarios {
  name = each("layout.json", "records.bin", "savings.txt")
  after_planning([jan, feb, mar], () => {
    write_file("jan/{name}", read_file("jan/layout.json") else panic("plan wrote it"))
    before = snapshot("jan")
    expect run_command("plan mar.fields mar.csv --keep jan/{name} -o jan")
      == failure(2, "jan/{name} is an input, so it can't be replaced")
    expect snapshot("jan") == before
  })
}

test "two plans for one folder act as if one ran after the other" with scenarios {
  with_tool(() => {
    check_concurrent("plan fields in.csv -o out", "plan fields in.csv -o out --boundary 8")
  })
}

test "a run that can't write its layout keeps the earlier report, and leaves no records"
    with scenarios {
  with_tool(() => {
    write_file("out/savings.txt", "an earlier report")
    write_file("out/layout.json/obstacle", "")
    expect run_command("plan fields in.csv -o out").exit_code == 2
    expect read_file("out/records.bin") is none
    expect read_file("out/savings.txt") == "an earlier report"
  })
}

test "a folder, a pipe or a bad link at one output's name leaves the other files" with scenarios {
  (name, obstacle) = (each(output_names), each("folder", "pipe", "link"))
  with_tool(() => {
    expect run_command("plan fields in.csv -o out").exit_code == 0
    io.remove("out/{name}")
    folder = io.Folder.open_to_edit("out")
    match obstacle {
      "folder" => folder.make_folders(name)
      "pipe" => file_details.make_pipe("out/{name}", 0o644)
      else => file_details.make_symlink_below(folder, name, each(output_names))
    }

    before = snapshot("out")
    expect run_command("plan fields in.csv -o out --boundary 8").exit_code == 2
    expect snapshot("out") == before
  })
}

test "a layout.json that's too large to write leaves the earlier files" with scenarios {
  names = List.filled_by(30, column => "f{column}")
  ones = "{names.join(",")}\n{names.map(_ => "1").join(",")}\n"
  with_tool(() => {
    write_file("fields", names.map(name => "{name}: u8\n").join(""))
    write_file("ones.csv", ones)
    write_file("twos.csv", "{names.join(",")}\n{names.map(_ => "2").join(",")}\n")
    expect run_command("plan fields ones.csv -o out").exit_code == 0
    before = snapshot("out")

    main_host().edit_disk(disk => { disk.max_file_size = 1024 })
    expect run_command("plan fields twos.csv -o out")
      == failure(2, "out/layout.json: it's too large")
    expect snapshot("out") == before
    expect csv_from("out", "out") == ones
  })
}

test "however little room there is, a run saves everything or changes nothing" with scenarios {
  room = 50 * each(0..20)
  with_tool(() => {
    expect run_command("plan fields in.csv -o whole").exit_code == 0
    expect run_command("plan fields in.csv -o out --boundary 8").exit_code == 0
    before = snapshot("out")
    main_host().edit_disk(disk => { disk.free_bytes = room })
    exit_code = run_command("plan fields in.csv -o out").exit_code
    if room >= snapshot("whole").outputs().sum(file => file?.size else 0) {
      expect exit_code == 0 and snapshot("out").outputs() == snapshot("whole").outputs()
    } else {
      expect exit_code == 2 and snapshot("out") == before
    }
  })
}

// Plans into a folder that has some earlier files, with the fault that `set_fault` gives for 0, 1,
// 2 and so on, until a run meets none. Each has to save all three files, or else change nothing.
fn expect_all_or_nothing(
  set_fault: nonblocking fn(edit FakeDisk, Int),
  was_met: nonblocking fn(FakeDisk) -> Bool,
) {
  earlier: List<Text> = each(output_names, [], ["records.bin"])
  whole = run_command("plan fields in.csv -o whole")
  var step = 0
  loop {
    io.remove_tree("out")
    io.make_folders("out")
    for name in earlier {
      io.save("out/{name}", "the earlier {name}")
      set_access("out/{name}", 0o640, 50)
    }

    before = snapshot("out")
    main_host().edit_disk(disk => set_fault(edit disk, step))
    result = run_command("plan fields in.csv -o out")
    has_met_fault = main_host().edit_disk(disk => was_met(disk))
    main_host().edit_disk(disk => {
      disk.failing_calls = []
      disk.syncs_before_failure = none
      disk.has_met_fault = false
    })

    if result.exit_code == 0 {
      expect result.stdout == whole.stdout
        and snapshot("out").outputs() == snapshot("whole").outputs()

      // An earlier file that couldn't be removed is named.
      for name in io.list_names("out") {
        expect output_names.has(name) or result.stderr.contains("out/{name}")
      }
    } else {
      expect result.exit_code == 2 and result.stdout == "" and snapshot("out") == before
    }

    if not has_met_fault {
      expect step > 0 and result == whole
      return
    }

    step += 1
  }
}

test "whichever call to the disk fails, a run saves everything or changes nothing" with scenarios {
  supports_links = each(true, false)
  with_tool(() => {
    main_host().edit_disk(disk => { disk.supports_links = supports_links })
    expect_all_or_nothing(
      (edit disk, passed) => { disk.failing_calls = [passed] },
      disk => disk.failing_calls.is_empty(),
    )
  })
}

test "a disk that stops syncing for good is left with all the new files or all the old"
    with scenarios {
  with_tool(
    () => expect_all_or_nothing(
      (edit disk, passed) => { disk.syncs_before_failure = passed },
      disk => disk.has_met_fault,
    )
  )
}

test "if putting the earlier files back fails too, none is lost, and the run says where they are"
    with scenarios {
  failing: List<Int> = [each(0..40), each(0..8)]
  with_tool(() => {
    expect run_command("plan fields in.csv -o whole").exit_code == 0
    expect run_command("plan fields in.csv -o out --boundary 8").exit_code == 0
    before = snapshot("out").outputs()
    main_host().edit_disk(disk => { disk.failing_changes = failing })
    result = run_command("plan fields in.csv -o out")
    expect failing[0] < 39 or result.stderr == ""  // Every change has had its turn.

    files = snapshot("out").outputs()
    if result.exit_code == 0 {
      expect files == snapshot("whole").outputs()
    } else if files != before {
      expect result.exit_code == 2 and result.stderr.contains("NAME.tails-old")
      expect files[2] is none or files == snapshot("whole").outputs()
      for at, name in output_names {
        expect files[at] == before[at] or io.read("out/{name}.tails-old") == before[at]
      }
    }
  })
}

test "after a kill, a power cut or a disk fault, nothing is misreported or misread" with scenarios {
  with_tool(() => {
    // The two samples have different defaults, so either's records would read wrongly by the
    // other's layout.
    later = "note,id\nx,4\nx,4\nx,5\n"
    write_file("later.csv", later)
    expect run_command("plan fields later.csv -o whole").exit_code == 0
    expect run_command("plan fields in.csv -o out").exit_code == 0
    earlier_files = snapshot("out").outputs()

    exit_code = simulate(() => run_command("plan fields later.csv -o out").exit_code)
    files = snapshot("out").outputs()
    if exit_code == 0 { expect files == snapshot("whole").outputs() }
    if read_file("out/savings.txt") is not none {
      expect files == earlier_files or files == snapshot("whole").outputs()
    }

    expect run_command("read out/layout.json out/records.bin")
      == if files[..2] == earlier_files[..2] {
        CommandResult { stdout: sample }
      } else if files[..2] == snapshot("whole").outputs()[..2] {
        CommandResult { stdout: later }
      } else {
        failure(1, "out/records.bin: it was written with another layout")
      }
  })
}

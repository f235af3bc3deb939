// Replaces a folder's three files together. Each is written in full beside the earlier one, and
// only then are they renamed.
part of main

// `file` is where `path` leads if it's a link, and `draft` is beside it, so that it's on the same
// disk and no easier to reach.
type Output { path: Path, file: Path, draft: Path, backup: Path, is_report: Bool }

// `stet check` warns that it can't trace a name beside a link's target. The limits in package.stet
// still keep each of these paths inside --out when the program runs.
fn Output.new(path: Path, is_report: Bool = false) -> Output {
  // If --out isn't a folder, save_outputs gives the plainer message.
  file = file_details.resolve_link(path) catch io.Error { reason: :not_folder, .. } { path }
  Output { path, file, draft: "{file}.tails-new", backup: "{file}.tails-old", is_report }
}

// The report is last, so that it's never there before the files that it describes.
fn outputs_for(folder: Path) -> [Output; 3] {
  [
    Output("{folder}/layout.json"),
    Output("{folder}/records.bin"),
    Output("{folder}/savings.txt", is_report: true),
  ]
}

fn refuse_to_replace(inputs: [Path], folder: Path) {
  for output in outputs_for(folder) {
    for path in [output.path, output.draft, output.backup] {
      if inputs.any(input => io.is_same_file(path, input)) {
        fail Failure.bad_output("{path} is an input, so it can't be replaced")
      }
    }
  }
}

// A kill or a power cut may come between the renames. Then the fingerprint keeps the records from
// being read with the wrong layout, and there's no report to misdescribe them.
fn save_outputs(folder: Path, records: [List<u8>], layout: Str, report: Str) {
  io.make_folders(folder)
  _lock = io.lock("{folder}/")
  outputs = outputs_for(folder)
  {
    write_drafts(outputs, [[copy layout.bytes], records, [copy report.bytes]])
    put_in_place(outputs)
  } catch e {
    for output in outputs { discard(output.draft) }
    fail e
  }

  for output in outputs { discard(output.backup) }
}

fn write_drafts(outputs: [Output; 3], contents: [[List<u8>]; 3]) {
  for output in outputs { discard(output.draft) }  // A run that was killed may have left them.
  for at, output in outputs {
    // Links may lead to one file that isn't there yet, but then they have one draft.
    for other in outputs[..at] {
      if io.is_same_file(other.draft, output.draft) {
        fail Failure.bad_output("{other.path} and {output.path} are the same file")
      }
    }

    write_draft(output, contents[at]) catch e { fail io.error(output.path, e.reason) }
  }
}

fn write_draft(output: Output, pieces: [List<u8>]) {
  // If a run was killed with the file moved aside, its backup still says who may read it.
  earlier = if io.exists(output.file) { output.file } else { output.backup }
  io.stage_with(earlier, at: output.draft, add => for piece in pieces { add(piece) })

  before = file_details.metadata(earlier, follow: true) else return
  after = file_details.metadata(output.draft, follow: true) else fail io.error(earlier, :missing)

  // Staging gives less access where it can't give the same, and drops bits such as setgid.
  if after.group != before.group or (after.mode & 0o777) != (before.mode & 0o777) {
    fail io.error(earlier, :denied)
  }

  if after.mode != before.mode { file_details.chmod(output.draft, before.mode) }

  // A rename would replace a file that this user may not write. Only their own report may be one.
  if not output.is_report or after.user != before.user {
    _ = io.open_to_write(earlier, create: false, durable: false)
  }
}

// Renames the drafts, and puts the earlier files back if that fails.
fn put_in_place(outputs: [Output; 3]) {
  existed = outputs.map(output => io.exists(output.file))
  for at, output in outputs {
    if existed[at] { io.remove(output.backup, durable: false) }  // It's from a run that was killed.
  }

  {
    for at, output in reverse outputs {
      if existed[at] { back_up(output) }
    }

    for output in outputs { io.rename(output.draft, output.file) }
  } catch e {
    put_back(outputs, existed) catch second {
      io.print_error("tails: {second.unquoted()}, so earlier files may be left as NAME.tails-old")
    }

    fail e
  }
}

// The report is moved aside. Readers can still find the others, unless the disk has no hard links.
fn back_up(output: Output) {
  if output.is_report { return io.rename(output.file, output.backup) }
  file_details.make_hard_link(output.file, output.backup) catch _ {
    io.rename(output.file, output.backup)
  }
}

// A rename that fails may still have happened, so this goes by what's on the disk. It carries on
// if a sync fails, as that may be why it's needed.
fn put_back(outputs: [Output; 3], existed: [Bool]) {
  for at, output in reverse outputs {
    if (output.is_report or not existed[at]) and not io.exists(output.draft) {
      io.remove(output.file, durable: false)
      io.sync_parent(output.file) catch _ {}
    }
  }

  for at, output in outputs {
    if existed[at] and io.exists(output.backup) {
      io.rename(output.backup, output.file, durable: false)
      io.sync_parent(output.file) catch _ {}
      discard(output.backup)  // A rename leaves both names if they're links to one file.
    }
  }
}

// A file that's left over doesn't change whether the run succeeded.
fn discard(path: Path) {
  {
    if io.exists(path) { io.remove(path) }
  } catch e {
    io.print_error("tails: couldn't remove {e.unquoted()}")
  }
}

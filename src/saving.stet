// Replaces a folder's three files together. These are the steps of a save, and what a kill or a
// power cut in each can leave:
//
// 1. Write each new file as a *draft*. The earlier files are all as they were.
// 2. Give each earlier file a *backup* name. The report is moved there first, so it may be missing.
//    The layout and the records keep their own names as well, unless the disk has no hard links.
// 3. Rename the drafts, with the report last. The new layout may be beside the earlier records, but
//    the fingerprint keeps it from misreading them, and there's no report to misdescribe them.
// 4. Remove the backups. All three new files are in place.
//
// If step 2 or 3 fails, the earlier files are put back. Any drafts and backups that a kill leaves
// are removed by the next run.
part of main

// `file` is where `path` leads if it's a link. `draft` and `backup` are beside it, so that they're
// on the same disk and no easier to reach.
type Output { path: Path, file: Path, draft: Path, backup: Path }

// `stet check` warns that it can't trace a name beside a link's target. The limits in package.stet
// still keep each of these paths inside --out when the program runs.
fn Output.new(path: Path) -> Output {
  // If --out isn't a folder, save_outputs gives the plainer message.
  file = file_details.resolve_link(path) catch io.Error { reason: :not_folder, .. } { path }
  Output { path, file, draft: "{file}.tails-new", backup: "{file}.tails-old" }
}

type Outputs { layout: Output, records: Output, report: Output }

fn Outputs.new(folder: Path) -> Outputs {
  Outputs {
    layout: Output("{folder}/layout.json"),
    records: Output("{folder}/records.bin"),
    report: Output("{folder}/savings.txt"),
  }
}

// For the jobs whose order doesn't matter.
fn Outputs.all(self) -> [Output; 3] { [@layout, @records, @report] }

fn refuse_to_replace(inputs: [Path], folder: Path) {
  for output in Outputs(folder).all() {
    for path in [output.path, output.draft, output.backup] {
      if inputs.any(input => io.is_same_file(path, input)) {
        fail Failure.bad_output("{path} is an input, so it can't be replaced")
      }
    }
  }
}

fn save_outputs(folder: Path, records: [List<u8>], layout: Str, report: Str) {
  io.make_folders(folder)
  _lock = io.lock("{folder}/")
  outputs = Outputs(folder)
  {
    write_drafts(outputs, records, layout, report)
    put_in_place(outputs)
  } catch e {
    for output in outputs.all() { discard(output.draft) }
    fail e
  }

  for output in outputs.all() { discard(output.backup) }
}

// A file that's left over doesn't change whether the run succeeded.
fn discard(path: Path) {
  {
    if io.exists(path) { io.remove(path) }
  } catch e {
    io.print_error("tails: couldn't remove {e.unquoted()}")
  }
}

// ## Writing the drafts

fn write_drafts(outputs: Outputs, records: [List<u8>], layout: Str, report: Str) {
  // A run that was killed may have left drafts.
  for output in outputs.all() { discard(output.draft) }

  draft_data(outputs.layout, [copy layout.bytes])

  refuse_same_file(outputs.layout, outputs.records)
  draft_data(outputs.records, records)

  refuse_same_file(outputs.layout, outputs.report)
  refuse_same_file(outputs.records, outputs.report)
  draft_report(outputs.report, report)
}

// Two links may lead to one file that isn't there yet. That shows once its draft has been written.
fn refuse_same_file(drafted: Output, next: Output) {
  if io.is_same_file(drafted.draft, next.draft) {
    fail Failure.bad_output("{drafted.path} and {next.path} are the same file")
  }
}

// Making the layout or the records read-only protects them from being replaced.
fn draft_data(output: Output, pieces: [List<u8>]) {
  {
    if write_draft(output, pieces) is some(earlier) { check_may_write(earlier.file) }
  } catch e {
    fail io.error(output.path, e.reason)
  }
}

// A report only describes the other two files, and has to change when they do, so one's own is
// replaced even if it's read-only. A colleague's is checked, since they'd no longer own it.
fn draft_report(output: Output, report: Str) {
  {
    if write_draft(output, [copy report.bytes]) is some(earlier) and not earlier.keeps_its_owner {
      check_may_write(earlier.file)
    }
  } catch e {
    fail io.error(output.path, e.reason)
  }
}

// The file that a draft took its access from.
type Earlier { file: Path, keeps_its_owner: Bool }

// Writes a draft with the mode and group of the earlier file, and returns that if there is one.
fn write_draft(output: Output, pieces: [List<u8>]) -> Earlier? {
  // If a run was killed with the file moved aside, its backup still says who may read it.
  file = if io.exists(output.file) { output.file } else { output.backup }
  io.stage_with(file, at: output.draft, add => for piece in pieces { add(piece) })
  match_access(output.draft, file)
}

// Staging gives less access where it can't give the same, and drops bits such as setgid.
fn match_access(draft: Path, file: Path) -> Earlier? {
  wanted = try file_details.metadata(file, follow: true)
  given = file_details.metadata(draft, follow: true) else fail io.error(file, :missing)
  if given.group != wanted.group or (given.mode & 0o777) != (wanted.mode & 0o777) {
    fail io.error(file, :denied)
  }

  if given.mode != wanted.mode { file_details.chmod(draft, wanted.mode) }
  Earlier { file, keeps_its_owner: given.user == wanted.user }
}

// A rename needs only the right to change the folder, so it would replace a file that this user may
// not write.
fn check_may_write(file: Path) { _ = io.open_to_write(file, create: false, durable: false) }

// ## Putting them in place

// An output whose draft is ready, and whether it had a file before this run.
type Replacement { output: Output, had_file: Bool }

fn Replacement.new(output: Output) -> Replacement {
  Replacement { output, had_file: io.exists(output.file) }
}

fn put_in_place(outputs: Outputs) {
  layout = Replacement(outputs.layout)
  records = Replacement(outputs.records)
  report = Replacement(outputs.report)
  for replacement in [layout, records, report] { replacement.remove_stale_backup() }

  {
    report.move_to_backup()
    records.link_to_backup()
    layout.link_to_backup()

    layout.rename_draft()
    records.rename_draft()
    report.rename_draft()
  } catch e {
    put_back(layout, records, report) catch second {
      io.print_error("tails: {second.unquoted()}, so earlier files may be left as NAME.tails-old")
    }

    fail e
  }
}

// One from a run that was killed would be in the way, and put_back would take it for this run's.
fn Replacement.remove_stale_backup(self) {
  if @had_file { io.remove(@output.backup, durable: false) }
}

fn Replacement.move_to_backup(self) {
  if @had_file { io.rename(@output.file, @output.backup) }
}

// Readers can still find the file, unless the disk has no hard links.
fn Replacement.link_to_backup(self) {
  if not @had_file { return }
  file_details.make_hard_link(@output.file, @output.backup) catch _ { @move_to_backup() }
}

fn Replacement.rename_draft(self) { io.rename(@output.draft, @output.file) }

// ## Putting the earlier files back
//
// A rename that fails may still have happened, so these go by what's on the disk. They carry on if
// a sync fails, as that may be why they're needed.

// The new report goes first and the earlier one comes back last, so that a kill here leaves neither
// beside the other's records.
fn put_back(layout: Replacement, records: Replacement, report: Replacement) {
  report.remove_new_file()

  // Where there was an earlier file, restoring it replaces the new one with no gap for readers.
  if not records.had_file { records.remove_new_file() }
  if not layout.had_file { layout.remove_new_file() }

  layout.restore_backup()
  records.restore_backup()
  report.restore_backup()
}

fn Replacement.remove_new_file(self) {
  // While the draft is still there, any file with the output's name is the earlier one.
  if io.exists(@output.draft) { return }
  io.remove(@output.file, durable: false)
  io.sync_parent(@output.file) catch _ {}
}

fn Replacement.restore_backup(self) {
  if @had_file and io.exists(@output.backup) {
    io.rename(@output.backup, @output.file, durable: false)
    io.sync_parent(@output.file) catch _ {}
    discard(@output.backup)  // A rename leaves both names if they're links to one file.
  }
}

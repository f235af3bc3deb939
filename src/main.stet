// tails plan DECLARATIONS SAMPLE --out FOLDER
//   [--boundary BYTES | --keep LAYOUT [--rename OLD=NEW]...]
// tails read LAYOUT RECORDS
part saving

import cli
import file_details
import io
import system
import ./declarations { Declarations, Field, InputError }
import ./growth
import ./layout_files
import ./layouts
import ./plans
import ./record_files
import ./renamings
import ./samples
import ./savings

// Orders a record's fields so that trailing default values can usually be left off.
data Options { command: Command }

type Command =
  // choose a layout for a CSV sample, and convert it
  | plan(declarations: cli.File, sample: cli.File, PlanOptions)
  | read(layout: cli.File, records: cli.File)  // print shortened records as CSV

data PlanOptions {
  out: cli.File,                // where to write layout.json, records.bin and savings.txt
  boundary: layouts.Boundary?,  // end records at multiples of this (default: the largest alignment)
  keep: cli.File?,              // keep an earlier layout.json's fields, and add new ones after them
  rename: List<(Text, Text)>,   // give the kept field OLD the name NEW
}
  where keep is none or boundary is none, "--keep can't be used with --boundary",
    keep is not none or rename.is_empty(), "--rename needs --keep",
    rename.all(names => names.1 != ""), "--rename needs a name after its =",
    Map.of_pairs(rename).size == rename.size, "--rename is given the same OLD twice"

Options is cli.Cli { command as "COMMAND" }

PlanOptions is cli.Cli {
  out as "-o --out FOLDER"
  boundary as "--boundary BYTES"
  keep as "--keep LAYOUT"
  rename as "--rename OLD=NEW"
}

type Failure = bad_input(Text) | bad_output(Text)

fn bad_input(path: Path, mistake: InputError) -> Failure {
  place = if mistake.line is some(line) { "{path}:{line}" } else { "{path}" }
  :bad_input("{place}: {mistake.message}")
}

fn read_declarations(path: Path) -> Declarations {
  declarations.parse(io.read_text(path)) catch InputError(e) { fail bad_input(path, e) }
}

fn parse_sample(fields: [Field], path: Path, text: Str) -> samples.Sample {
  proved require declarations.have_distinct_names(fields)

  samples.parse(fields, text) catch e { fail bad_input(path, e) }
}

fn read_layout(path: Path) -> layouts.Layout {
  layout_files.decode(io.read_text(path)) catch InputError(e) { fail bad_input(path, e) }
}

fn run_plan(declared: Path, sampled: Path, boundary: layouts.Boundary?, folder: Path) {
  wanted = read_declarations(declared)
  sample = parse_sample(wanted.fields, sampled, io.read_text(sampled))
  refuse_to_replace([declared, sampled], folder)
  plan = plans.make(sample, wanted.fixed, boundary else layouts.natural_boundary(sample.fields))
  carry_out(plan, sample, none, folder)
}

fn run_keep(
  declared: Path,
  sampled: Path,
  layout_path: Path,
  new_names: Map<Text, Text>,
  folder: Path,
) {
  // No file is touched until the renames and the declarations have been accepted.
  claim never uses files except [
    io.read_text,
    io.is_same_file,
    file_details.resolve_link,
    save_outputs,
  ]
  claim before save_outputs { renamings.rename returned _ and growth.schema_for returned _ }

  wanted = read_declarations(declared)
  given = read_layout(layout_path)
  kept = renamings.rename(given, new_names) catch e { fail bad_input(layout_path, e) }
  schema = growth.schema_for(kept.schema, wanted) catch e { fail bad_input(declared, e) }
  text = io.read_text(sampled)
  refuse_to_replace([declared, sampled, layout_path], folder)

  // The sample is parsed for each plan, as a fresh one has its columns in the declared order.
  fresh = plans.make(parse_sample(wanted.fields, sampled, text), wanted.fixed, schema.boundary)
  fresh_size = savings.file_size(fresh.proposed, fresh.patterns)
  sample = parse_sample(schema.fields, sampled, text)
  carry_out(plans.keep(kept, schema, sample), sample, fresh_size, folder)
}

fn carry_out(plan: plans.Plan, sample: samples.Sample, fresh_size: Int?, folder: Path) {
  pieces = record_files.encode(plan.proposed, sample)
  if pieces.sum(piece => piece.size) != savings.file_size(plan.proposed, plan.patterns) {
    panic("the file has the size that was planned")
  }

  report = savings.report(plan, fresh_size)
  save_outputs(folder, pieces, layout_files.encode(plan.proposed), report)
  io.with_stdout(add => add(report))
}

fn run_read(layout_path: Path, records_path: Path) {
  layout = read_layout(layout_path)
  pieces = record_files.decode(layout, io.read(records_path)) catch record_files.Problem(problem) {
    fail Failure.bad_input("{records_path}: {problem.message}")
  }

  io.with_stdout(add => for piece in pieces { add(piece) })
}

fn run(command: Command) {
  match command {
    :plan(declared, sampled, options) => if options.keep is some(layout) {
      new_names = Map.of_pairs(options.rename)
      run_keep(declared.path(), sampled.path(), layout.path(), new_names, options.out.path())
    } else {
      run_plan(declared.path(), sampled.path(), options.boundary, options.out.path())
    }
    :read(layout, records) => run_read(layout.path(), records.path())
  }
}

fn report_error(exit_code: u8, message: Str) -> u8 {
  io.report(exit_code, "tails: {system.unquoted_line(message)}")
}

fn main() -> u8 {
  options = cli.read<Options>("tails") catch e { return cli.report(e) }
  run(options.command) catch e {
    return match e {
      Failure(:bad_input(message)) => report_error(1, message)
      Failure(:bad_output(message)) => report_error(2, message)
      io.Error(error) => report_error(2, error.unquoted())
    }
  }

  0
}

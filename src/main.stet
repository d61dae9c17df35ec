// offsets [FILE] [--waste LIMIT] [--header BYTES] [--effort N] [--keep FILE]
//
// Exits with 1 for a mistake in the input, 2 for a wrong option, input that can't be read or a
// report that can't be kept, and 3 if output was lost.
import cli
import io
import system
import ./changes
import ./earlier { Report }
import ./keep
import ./parse
import ./plan
import ./program { Allowance, Number }
import ./report

// Gives fields the same offsets across record types, and prints the layouts and what each access
// costs. Reads standard input if there's no FILE. The input looks like this, with sizes in bytes:
//
//   record Point { x: 8, y: 8 }
//   record Body { x: 8, y: 8, spin: 16 align 16 } waste 50%
//   record Stat { kind: 1, size: 8 } ordered waste 7
//   function norm { x, y } from { Point, Body } calls 1000
//
// An ordered record keeps its fields in the order written, as a plain struct does.
data Options {
  file: cli.FileOrDash?,
  waste: Allowance = :percent(25),  // what a record may waste, in bytes or as a % of its fields
  header: Number = 8,               // the size of the table pointer at offset 0 of every record
  effort: Number = 1,               // how long to search for fewer lookups, or 0 not to
  keep: cli.File?,                  // an earlier report, to change as little of as possible
}

Options is cli.Cli {
  file as "FILE",
  waste as "--waste LIMIT",
  header as "--header BYTES",
  effort as "--effort N",
  keep as "--keep FILE"
}

fn report_error(exit_code: u8, message: Str) -> u8 {
  io.report(exit_code, "offsets: {system.unquoted_line(message)}")
}

fn main() -> u8 {
  // The options reach the parser and the search, and the printer gets a right plan for the input.
  claim before parse.parse(_, given) {
    any cli.read<Options>(_, _, _, _, _) returned asked {
      given.header == asked.header and given.waste == asked.waste
    }
  }

  claim before plan.make(_, effort, _) {
    any cli.read<Options>(_, _, _, _, _) returned asked { effort == asked.effort }
  }

  claim before report.render(shown, chosen) {
    plan.is_right(chosen, shown)
      and any parse.parse(_, _) returned parsed { identical(parsed, shown) }
  }

  // What's listed is just what differs between the printed plan and the report that it kept.
  claim before report.render_changes(shown, changed) {
    any report.render(printed, chosen) returned _ {
      identical(printed, shown) and any earlier.read(_, header) returned before {
        header == shown.header
          and changes.is_right(changed, shown, chosen, before)
          and every i, record in shown.records {
            keep.keeps_if_sound(chosen.layouts[i].offsets, record, header, before)
          }
      }
    }
  }

  // No report has an access that would load too much of one type's field, or too little.
  claim before report.render(shown, _) {
    every access in shown.accesses { program.reads_one_size(access, shown.records) }
  }

  options = cli.read<Options>("offsets") catch e { return cli.report(e) }

  // The report borrows its names from the text, so that has to outlast the branch that reads it.
  var kept_text = "", kept: Report? = none
  if options.keep is some(file) {
    contents = io.read_text(file.path()) catch e { return report_error(2, "{e}") }
    kept_text = parse.with_lf_ends(contents)
    kept = earlier.read(kept_text, options.header) catch e {
      return report_error(2, "\"{file.text()}\" {e.reason}")
    }
  }

  input = io.reader_or_stdin(options.file?.path()).read_all() catch e {
    return report_error(2, "{e}")
  }

  text = parse.with_lf_ends(input.utf8() else return report_error(1, "the input isn't UTF-8"))
  settings = parse.Settings { header: options.header, waste: options.waste }
  source = parse.parse(text, settings) catch e {
    return report_error(1, "line {e.line}, column {e.column}: {e.message}")
  }

  chosen = plan.make(source, options.effort, kept)
  var output = report.render(source, chosen)
  if kept is some(before) {
    output.add(report.render_changes(source, changes.compare(source, chosen, before)))
  }

  io.with_stdout(add => add(output)) catch e {
    return report_error(3, "the output is incomplete: {e}")
  }

  0
}

// caltrace [--failure ID] FILE...
//
// Reads a lab's records, and prints the measurements that its failures put in doubt.
import cli
import io
import system
import ./file_rules
import ./impact
import ./record_file
import ./records { Lab }
import ./report

// Lists the measurements that a failed calibration or check puts in doubt.
data Options {
  failure: Text?,  // follow only the failure whose record has this id
  files: Files,    // the lab's records, as CSV
}

type Files = List<cli.File> where it.size > 0

Options is cli.Cli { failure as "--failure ID", files as "FILE" }

type BadInput { message: Text }

fn read_lab(files: [cli.File]) -> Lab {
  // Every file is read, and all of its rows are in the lab.
  claim before io.read_text(path, _) {
    files.get(io.read_text.calls.size) is some(file) and path == file.path()
  }

  claim if succeeds {
    io.read_text.calls.size == files.size and io.read_text never failed
  }

  claim if succeeds {
    every io.read_text(_, _) returned text {
      file_rules.are_stored(file_rules.rows_of(text), result)
    }
  }

  var lab = Lab.new()
  for file in files {
    text = io.read_text(file.path()) catch e { fail BadInput { message: "{e.unquoted()}" } }
    lab = record_file.read(text, lab) catch e {
      fail BadInput { message: "{file.path().display()}: line {e.line}: {e.reason}" }
    }
  }

  lab
}

fn main() -> u8 {
  // The report is about the files and the failure that were asked for.
  claim before report.write(lab, found, _) {
    any cli.read<Options>(_, _, _, _, _) returned options {
      found.named == options.failure
        and found.is_exact_for(lab)
        and any read_lab(files) returned read_in {
          files == options.files and identical(read_in, lab)
        }
    }
  }

  // Once the options are understood, only a whole report exits with 0 or 1, and 0 is the all-clear.
  claim if result < 2 {
    cli.read<Options> failed _
      or any report.write(_, found, _) returned _ { (result == 0) == (found.findings.size == 0) }
  }

  options = cli.read<Options>("caltrace", reject_repeats: true) catch e { return cli.report(e) }
  lab = read_lab(options.files) catch e {
    return io.report(2, "caltrace: {system.unquoted_line(e.message)}")
  }

  found = match options.failure {
    none => impact.find(lab)
    some(id) => impact.find_for(lab, id) catch _ {
      return io.report(2, "caltrace: no failure on record has the id {id}")
    }
  }

  io.with_stdout(add => report.write(lab, found, line => add("{line}\n"))) catch e {
    return io.report(3, "caltrace: the report is incomplete: {e}")
  }

  if found.findings.is_empty() { 0 } else { 1 }
}

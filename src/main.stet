// caltrace [--failure ID] FILE...
//
// Reads a lab's records, and prints the measurements that its failures put in doubt.
import cli
import io
import system
import ./impact
import ./record_file
import ./records { Lab }
import ./report

// Lists the measurements that a failed calibration or check puts in doubt.
data Options {
  failure: Text?,  // follow only the failure whose record has this id
  files: Files,    // the lab's records, as CSV
}

type Files = List<cli.File> where it.size > 0

Options is cli.Cli { failure as "--failure ID", files as "FILE" }

type BadInput { message: Text }

fn read_lab(files: [cli.File]) -> Lab {
  var lab = Lab.new()
  for file in files {
    text = io.read_text(file.path()) catch e { fail BadInput { message: "{e.unquoted()}" } }
    lab = record_file.read(text, lab) catch e {
      fail BadInput { message: "{file.path().display()}: line {e.line}: {e.reason}" }
    }
  }

  lab
}

fn main() -> u8 {
  options = cli.read<Options>("caltrace") catch e { return cli.report(e) }
  lab = read_lab(options.files) catch e {
    return io.report(2, "caltrace: {system.unquoted_line(e.message)}")
  }

  found = match options.failure {
    none => impact.find(lab)
    some(id) => impact.find_for(lab, id) catch _ {
      return io.report(2, "caltrace: no failure on record has the id {id}")
    }
  }

  io.with_stdout(add => report.write(lab, found, line => add("{line}\n"))) catch e {
    return io.report(3, "caltrace: the report is incomplete: {e}")
  }

  if found.findings.is_empty() { 0 } else { 1 }
}

// answer-once PLAN
//
// Runs the plan's scripts, and lets one operator answer their matching questions together.
import cli
import io
import ./pipes { Pipes }
import ./plan
import ./scripts { Scripts }
import ./session

// Runs many scripts, and lets you answer their matching questions together.
data Options {
  plan: cli.File,  // a JSON file of the scripts to run and the prompts to look for
}

Options is cli.Cli { plan as "PLAN" }

fn main() -> u8 {
  options = cli.read<Options>("answer-once") catch e { return cli.report(e) }
  source = io.read(options.plan.path()) catch e { return io.report(2, "answer-once: {e}") }
  work = plan.parse(source) catch e { return io.report(2, "answer-once: {options.plan}: {e}") }

  outcome = with Scripts = Pipes.new() { session.run(work) }
  match outcome {
    :all_finished => 0
    :some_failed => 1
  }
}

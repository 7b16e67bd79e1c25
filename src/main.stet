// answer-once PLAN [--record FILE] [--grace DURATION]
//
// Runs the plan's scripts, and lets one operator answer their matching questions together.
import children
import cli
import io
import net
import sockets
import unix
import ./delivery
import ./offers
import ./plan
import ./record { Record }
import ./runner { Runner }
import ./scripts { Scripts }
import ./session
import ./stopping
import ./transcript

// The claims about answers are on these two functions, and there's no way around them.
claim never uses Scripts.offer except [delivery.send]
claim never uses delivery.send except [session.Session.answer]

// Nothing but an answer's receipt ends a warning.
claim never uses transcript.Transcript.echo except [session.Session.settle]

// Nothing is written to a script's pipes except once it has been judged ready. `Children` isn't
// given those pipes.
claim never uses net.Net.write_some except [offers.Offer.give_if_ready, children.Children.wait]

// No process is signaled by its pid except here, where a `tee` is spared.
claim never uses unix.ProcessControl except [stopping.send]

// Runs many scripts, and lets you answer their matching questions together.
data Options {
  plan: cli.File,      // a JSON file of the scripts to run and the prompts to look for
  record: cli.File?,   // the file to add the questions and answers to, if not answers.jsonl
  grace: Grace = 30s,  // how long a script that's stopped has to clean up
}

// The runtime kills what's left of a script a minute after it was told to stop.
type Grace = Duration where 0s <= it <= 1m

Options is cli.Cli {
  plan as "PLAN", record as "--record FILE", grace as "--grace DURATION"
}

fn main() -> u8 {
  options = cli.read<Options>("answer-once") catch e { return cli.report(e) }
  source = io.read(options.plan.path()) catch e { return io.report(2, "answer-once: {e}") }
  work = plan.parse(source) catch e { return io.report(2, "answer-once: {options.plan}: {e}") }

  record_path: Path = options.record?.path() else "answers.jsonl"
  is_plan = io.is_same_file(options.plan.path(), record_path) catch e {
    return io.report(2, "answer-once: {e}")
  }

  if is_plan {
    return io.report(2, "answer-once: the record can't be the same file as the plan")
  }

  outcome = sockets.receive_signals([:int, :term, :hup], signals => {
    with Scripts = Runner.new(options.grace) {
      session.run(work, Record.open(record_path), signals)
    }
  }) catch e {
    return io.report(2, "answer-once: {e}")
  }

  match outcome {
    :all_finished => 0
    :some_failed => 1
    :record_incomplete => 3
  }
}

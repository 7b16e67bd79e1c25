// The operator's plan: which scripts to run, which prompts to look for, and what may differ.
import json { Json }
import ./patterns { Pattern }
import ./prompts { Prompt }

pub data Plan is Json {
  // Each script's name, and the shell line that runs it.
  scripts: Map<Text, Text>,
  prompts: List<Prompt>,
  vary: List<Pattern> = [],
}

pub type InvalidName { name: Text }

InvalidName is Shown {
  fn text(self) -> LogLine {
    "{@name} can't name a script: use one word, with no colon or comma"
  }
}

// A misspelled field is refused, since ignoring "distructive" would let that prompt be grouped.
pub fn parse(source: [u8]) -> Plan {
  plan = json.decode_strict<Plan>(source)
  for name, _ in plan.scripts {
    if not is_name(name) { fail InvalidName { name } }
  }

  plan
}

// A name has to be one that the operator can type in a command.
fn is_name(name: Str) -> Bool {
  not name.is_empty()
    and not name.char_list().any(c => c.is_space() or c.is_unsafe_to_print() or c is ':' | ',')
}

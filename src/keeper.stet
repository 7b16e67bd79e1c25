// Runs a script below two shells of ours, its keepers, which end when it does and in the same way.
//
// The runtime tracks all that a child starts, but only until the child ends: it then kills the rest
// or lets go of it. If that child were the script's own shell, there would be no time for a cleanup
// after the shell had been sent SIGTERM.

// The script's line is passed in this, so that `pgrep -f` doesn't take a keeper for the script.
pub const line_variable = "ANSWER_ONCE_LINE"

// The script stays in its keepers' group, which the runtime kills in one step. So they have to
// outlast its `kill 0`.
const signals = "HUP INT QUIT USR1 USR2 ALRM TERM"

// A shell's $? is the same for "exit 137" as for SIGKILL, but only the second makes it print a
// report. Bash prints none in its POSIX mode or from a plain $(...), so this is a shell of its own.
const inner_code: Text = """
  set -- "${line_variable}"; unset {line_variable}; trap : {signals}
  command set +o posix 2> /dev/null
  (exec /bin/sh -c "$1" >&3 2>&1 3>&-)
  exit
  """

pub const outer_code: Text = """
  exec 3>&1; trap : {signals}
  report=$(exec /bin/sh -c '{inner_code}' 2>&1)
  code=$?
  if [ "$report" ] && [ $code -gt 128 ]; then
    trap - {signals}; ulimit -c 0; kill -$((code - 128)) $$
  fi
  exit $code
  """

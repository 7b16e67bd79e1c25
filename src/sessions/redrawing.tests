// Rules 5 and 10: colors change no question, and a redrawn line counts as a terminal leaves it.
import ../fake_scripts { Machine }
import ../prompts { Prompt }
import ../session {
  are_listed_alone, asks, both, contexts_asked, run_scripts, screen, usual_prompts,
}

with session

const bold_restart = "\u{1b}[1mRestart? [y/n]\u{1b}[m\u{f} "

test "a prompt that's colored as under tmux is spotted" {
  _ = run_scripts(both(asks(bold_restart)))
  expect screen().contains("[1] a b (2 scripts)\n    > Restart? [y/n]\n")
}

test "a destructive prompt that's colored as under tmux is answered for one script" {
  Stdin.after(10s, "1: y\n")
  output = "\u{1b}[31mDrop\u{1b}[m\u{f} 3 tables? [y/n] "
  _ = run_scripts(both(asks(output)), usual_prompts + [Prompt { wording: "[y/n]" }])
  expect are_listed_alone(["> Drop 3 tables? [y/n]"]) and Machine.answers() == "a=y"
}

test "a warning that's colored as under tmux counts" {
  output = "These will be \u{1b}[31mREMOVED\u{1b}[m\u{f}:\n{bold_restart}"

  // The usual wording would be found without the colon that follows the color.
  warning = Prompt { wording: "will be REMOVED:", destructive: true }
  _ = run_scripts(both(asks(output)), [Prompt { wording: "Restart? [y/n]" }, warning])
  expect are_listed_alone(["| These will be REMOVED:", "> Restart? [y/n]"])
}

test "text that a carriage return didn't overwrite is compared, shown and recorded" {
  Stdin.after(10s, "show 2\ntail b\n")
  _ = run_scripts([
    ("a", asks("[    ] backup: 912 files\r[done]\nRestart? [y/n] ")),
    ("b", asks("[    ] backup: 0 files\r[done]\nRestart? [y/n] ")),
  ])
  expect screen().starts_with("""

    [1] a (1 script)
        | [done] backup: 912 files
        > Restart? [y/n]

    [2] b (1 script)
        | [done] backup: 0 files
        > Restart? [y/n]
    b
        | [done] backup: 0 files
        > Restart? [y/n]
        | [done] backup: 0 files
        | Restart? [y/n]

    """)

  expect contexts_asked() == [["[done] backup: 912 files"], ["[done] backup: 0 files"]]
}

test "lines that differ only in what was erased are grouped" {
  _ = run_scripts([
    ("a", asks("copying acme\r\u{1b}[Kdone\nRestart? [y/n] ")),
    ("b", asks("copying birch\u{1b}[2K\rdone\nRestart? [y/n] ")),
  ])
  expect screen().contains("[1] a b (2 scripts)\n    | done\n    > Restart? [y/n]\n")
}

test "a prompt that's printed over a longer line is spotted and answered" {
  Stdin.after(10s, "1: y\n")
  output = "Waiting for the database\rRestart? [y/n] " + each("", "\r", "\n", "\r\n")
  _ = run_scripts(both(asks(output)))
  expect screen().contains("[1] a b (2 scripts)\n    > Restart? [y/n]  database\n")
  expect Machine.answers() == "a=y b=y" and not screen().contains("[2]")
}

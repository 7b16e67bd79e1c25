// The scripts in test/ try the rest on the real /proc.

test "a thread's line says which descriptors it's asleep on" {
  expect parse_system_call(:x86_64, "0 0x1f 0x7fff4bd33ed0 0x2000\n")
    == SystemCall { descriptors: [31], max_bytes: 8192 }
  expect parse_system_call(:aarch64, "63 0x0 0xffff4bd33ed0 0x1\n")
    == SystemCall { descriptors: [0], max_bytes: 1 }
  expect parse_system_call(:x86_64, "270 0x4 0x7ffed87315c0 0x0\n")
    == SystemCall { descriptors: [0, 3] }
  expect parse_system_call(:x86_64, "232 0x3 0x7f2531831a40 0x40\n")
    == SystemCall { descriptors: [0] }
}

test "a sleep, or a wait for a child, isn't a wait for input" {
  line = each("230 0x0 0x0 0x7ffeab8bf320", "23 0x0 0x0 0x0", "61 0xffffffffffffffff 0x7ffe 0x0")
  expect parse_system_call(:x86_64, line) == SystemCall { descriptors: [] }
}

test "a thread that's in no call is running" {
  expect parse_system_call(:x86_64, each("running\n", "-1 0x7ffe 0x7f8c\n")) is none
}

test "a process's name is read whole, whatever is in it" {
  name = each("tee", "tee) Z 1 (", "")
  line = "71 ({name}) R 70 9 9 0 -1 4194368 85 0 0 0 0 0 0 0 20 0 1 0 5123 2580480 222\n"
  expect parse_status(line)
    == Status { pid: 71, name, parent: 70, start_time: 5123, state: :running, is_fork: true }
}

test "a sleep that no signal interrupts is told from an ordinary one" {
  (letter, state) = each(("S", State.asleep), ("D", State.in_kernel), ("T", State.frozen))
  line = "71 (sh) {letter} 70 9 9 0 -1 4194304 85 0 0 0 0 0 0 0 20 0 1 0 5123 2580480 222\n"
  expect parse_status(line)?.state == state
}

test "a field is found by its whole name" {
  expect field("mnt_id:\t20\nino:\t9067\ntfd: 4 ino:411\n", "ino") == "9067"
  expect field("mnt_id:\t20\n", "id") is none
}

// Command lines that are refused.
import server/scenarios { read_file, run_command, write_file }
import ./machine { with_hide, with_sandals }

test "a wrong command line changes no file" with scenarios {
  (arguments, exit_code, message) = each(
    ("hide.json --sample", 1, "already exists"),
    ("hide.json --hide hide.json", 1, "already exists"),
    ("new.json --hide other.json", 1, "doesn't exist"),
    ("new.json --report", 1, "doesn't exist"),
    ("new.json --sample --width 90", 2, "choose one"),
    ("hide.json --shoe sandal.json", 1, "already exists"),
    ("new.json --shoe boot.json", 1, "can't read"),
    ("new.json --shoe hide.json", 1, "isn't a valid shoe"),
    ("new.json --print-shoe", 1, "doesn't exist"),
    ("hide.json --shoe sandal.json --report", 2, "no other option"),
    ("hide.json --shoe sandal.json --print-shoe", 2, "no other option"),
    ("hide.json --report --print-shoe", 2, "no other option"),
    ("new.json --sample --print-shoe", 2, "no other option"),
    ("new.json --width 501", 2, "--width"),
    ("new.json --keep-pieces", 2, "needs --hide"),
    ("new.json --sample --keep-pieces", 2, "needs --hide"),
    ("new.json --shoe sandal.json --keep-pieces", 2, "needs --hide"),
    ("hide.json --keep-pieces", 2, "needs --hide"),
    ("hide.json --report --keep-pieces", 2, "needs --hide"),
    ("hide.json --hide hide.json --keep-pieces", 1, "already exists"),
    ("new.json --hide other.json --keep-pieces", 1, "doesn't exist"),
  )

  with_hide(() => {
    before = read_file("hide.json")
    outcome = run_command(arguments)
    expect outcome.exit_code == exit_code and outcome.stderr.contains(message)
    expect read_file("hide.json") == before and read_file("new.json") is none
  })
}

test "of several wrong options, just one is reported" with scenarios {
  choose_one = "choose one of --sample, --hide, --report and a table size"
  (options, message) = each(
    ("--report --sample", choose_one),
    ("--report --print-shoe --sample", choose_one),
    ("--sample --width 9 --keep-pieces", choose_one),
    ("--report --print-shoe --keep-pieces", "--report and --print-shoe take no other option"),
    ("--print-shoe --keep-pieces", "--keep-pieces needs --hide"),
  )

  with_hide(() => {
    outcome = run_command("new.json {options}")
    expect outcome.exit_code == 2 and read_file("new.json") is none
    expect outcome.stderr == "hidecut: {message} (see --help)\n"
  })
}

test "FILE's problem is reported before the shoe file's, and that before OTHER's" with scenarios {
  (arguments, message) = each(
    (
      "plain.json --shoe bad.json",
      `"plain.json" already exists. Open it with no options, or name a new file`,
    ),
    (
      "new.json --hide none.json --shoe bad.json",
      `"bad.json" isn't a valid shoe: "name": is needed`,
    ),
  )

  with_sandals(() => {
    write_file("bad.json", `{}`)
    outcome = run_command(arguments)
    expect outcome.exit_code == 1 and outcome.stderr == "hidecut: {message}\n"
    expect read_file("new.json") is none
  })
}

// Command lines that are refused.
import server/scenarios { read_file, run_command }
import ./machine { with_hide }

test "a wrong command line changes no file" with scenarios {
  (arguments, exit_code, message) = each(
    ("hide.json --sample", 1, "already exists"),
    ("hide.json --hide hide.json", 1, "already exists"),
    ("new.json --hide other.json", 1, "doesn't exist"),
    ("new.json --report", 1, "doesn't exist"),
    ("new.json --sample --width 90", 2, "choose one"),
    ("hide.json --shoe sandal.json", 1, "already exists"),
    ("new.json --shoe boot.json", 1, "can't read"),
    ("new.json --shoe hide.json", 1, "isn't a valid shoe"),
    ("new.json --print-shoe", 1, "doesn't exist"),
    ("hide.json --shoe sandal.json --report", 2, "no other option"),
    ("hide.json --shoe sandal.json --print-shoe", 2, "no other option"),
    ("hide.json --report --print-shoe", 2, "no other option"),
    ("new.json --sample --print-shoe", 2, "no other option"),
    ("new.json --width 501", 2, "--width"),
    ("new.json --keep-pieces", 2, "needs --hide"),
    ("new.json --sample --keep-pieces", 2, "needs --hide"),
    ("new.json --shoe sandal.json --keep-pieces", 2, "needs --hide"),
    ("hide.json --keep-pieces", 2, "needs --hide"),
    ("hide.json --report --keep-pieces", 2, "needs --hide"),
    ("hide.json --hide hide.json --keep-pieces", 1, "already exists"),
    ("new.json --hide other.json --keep-pieces", 1, "doesn't exist"),
  )

  with_hide(() => {
    before = read_file("hide.json")
    outcome = run_command(arguments)
    expect outcome.exit_code == exit_code and outcome.stderr.contains(message)
    expect read_file("hide.json") == before and read_file("new.json") is none
  })
}

// Starting a new file, and opening one that's there.
import server/scenarios { read_file, run_command, write_file }
import ./document
import ./helpers { derby_layout, edited }
import ./hide { Hide }
import ./machine { add_link, finish, layout_in, parts_in, shows, start, with_hide }

test "README.md's first example runs as it's shown" with scenarios {
  with_hide(() => {
    app = start("practice.json --sample")
    app.type_text("f\r".repeat(12))
    expect shows(app, "That completes a pair!") and finish(app, "q") == 0

    parts = ["vamp", "toe cap", "outer quarter", "inner quarter", "heel", "tongue"]
    needs = parts.map(part => "left {part}, right {part}").join(", ")
    report = [
      "1 pair from 55.9 dm²: yield 24.7%, used 24.7%",
      "Size 40: 1 pair. The next needs: {needs}",
      "Shoe: derby",
    ]

    expect report.all(line => app.terminal_output().contains(line))
    expect run_command("practice.json --report").stdout == report.join("\n") + "\n"
  })
}

test "a new file starts with the practice hide, or with an empty table" with scenarios {
  with_hide(() => {
    expect finish(start("calf.json --sample"), "q") == 0
    expect run_command("calf.json --report").stdout.starts_with("0 pairs from 55.9 dm²")
    expect finish(start("goat.json --width 70 --height 50"), "q") == 0
    expect layout_in("goat.json").hide == Hide.new(140, 100)
  })
}

test "a side of the table that isn't given has its usual length" with scenarios {
  with_hide(() => {
    app = start("w.json --width 70")
    expect shows(app, "At 35, 70 cm") and finish(app, "q") == 0
    expect layout_in("w.json").hide == Hide.new(140, 280)
  })
}

test "it starts in colors only on a terminal that has enough, and v switches" with scenarios {
  in_colors = "Left pieces are blue and right ones green. Red breaks a rule."
  in_letters = "Left pieces are < and right ones >. A ! breaks a rule."
  (variables, first, second) = each(
    ("TERM=xterm-256color", in_colors, in_letters),
    ("TERM=xterm-256color NO_COLOR=1", in_letters, in_colors),
    ("TERM=xterm", in_letters, in_colors),
  )

  with_hide(() => {
    app = start("{variables} hide.json")
    app.type_text("?")
    expect shows(app, first)
    app.type_text("?v?")
    expect shows(app, second)
  })
}

test "a trainee starts afresh on the trainer's hide" with scenarios {
  with_hide(() => {
    expect finish(start(), "\rq") == 0
    expect finish(start("linh.json --hide hide.json"), "6\rq") == 0
    expect parts_in("linh.json") == ["left tongue"] and parts_in("hide.json") == ["left vamp"]
    expect layout_in("linh.json").hide == layout_in("hide.json").hide
    expect run_command("linh.json --report").stdout
      .starts_with("0 pairs from 9.0 dm²: yield 0.0%, used 6.2%\nSize 40: 0 pairs.")
  })
}

test "the trainer's hide can be read through a link to the class's folder" with scenarios {
  with_hide(() => {
    write_file("/share/class/hide.json", document.encode(derby_layout(60, 60)))
    add_link("class", "/share/class")
    outcome = run_command("class/hide.json --report")
    expect outcome.stderr == "" and outcome.stdout.starts_with("0 pairs from 9.0 dm²")
  })
}

test "a file can be started, changed and copied from, however the path leads to it" with scenarios {
  path = each(
    "/share/class/linh.json",
    "../share/class/linh.json",
    "class/linh.json",
    "mine/class/linh.json",
    "mine.json",
    "mine/again.json",
  )

  with_hide(() => {
    write_file("/share/class/notes.txt", "buy thread")
    write_file("mine/notes.txt", "buy thread")
    add_link("class", "/share/class")
    add_link("mine/class", "../../share/class")
    add_link("mine.json", "/share/class/linh.json")
    add_link("mine/again.json", "../mine.json")

    expect finish(start("{path} --hide hide.json"), "5f\rq") == 0
    expect finish(start(path), "6f\rq") == 0
    expect parts_in("/share/class/linh.json") == ["left heel", "left tongue"]
    expect finish(start("minh.json --hide {path}"), "q") == 0
    expect layout_in("minh.json") == layout_in("hide.json")
  })
}

test "a file that can't be read isn't taken for a new one" with scenarios {
  with_hide(() => {
    write_file("hides/notes.txt", "buy thread")
    outcome = run_command("hides")
    expect outcome.exit_code == 1 and outcome.stderr.contains("can't read")
  })
}

test "a file that isn't a layout is left alone" with scenarios {
  with_hide(() => {
    write_file("notes.txt", "buy thread")
    outcome = run_command("notes.txt")
    expect outcome.exit_code == 1 and outcome.stderr.contains("isn't a valid layout")
    expect read_file("notes.txt") == "buy thread"
  })
}

test "a damaged file's message names the place and the problem" with scenarios {
  with_hide(() => {
    expect finish(start("linh.json --sample"), "f\rq") == 0
    saved = read_file("linh.json") else panic("it wasn't saved")
    damaged = edited(saved, `"size":40`, `"size":47`)
    write_file("linh.json", damaged)
    outcome = run_command("linh.json --report")
    expect outcome.exit_code == 1 and read_file("linh.json") == damaged
    expect outcome.stderr.ends_with("layout: in its shoe, \"size\": must be 35 to 46\n")
    expect not outcome.stderr.contains("\\")
  })
}

test "a damaged file's control characters never reach the terminal" with scenarios {
  spot = each(`yield`, `0.0%`, `zone`, `a"`, `90`)
  controls = each("\x1b[2J\x07\r\u{9b}\u{202e}", `\u001b[2J\u0007\r\n\u009b\u202e`, "\x7f\u{9b}")
  with_hide(() => {
    damaged = edited(document.encode(derby_layout(1, 1)), spot, "{controls}{spot}")
    write_file("hide.json", damaged)
    outcome = run_command("hide.json --report")

    // The saved yield may be any text, though JSON allows no bare Esc in one.
    expect outcome.exit_code == Int(spot != "0.0%" or controls.contains("\x1b"))
    output = outcome.stdout + outcome.stderr
    expect not output
      .trim_suffix("Shoe: derby\n")
      .trim_suffix("\n").chars
      .any(shown => shown.is_unsafe_to_print())
  })
}

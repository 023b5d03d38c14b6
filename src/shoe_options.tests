// `--shoe` and `--print-shoe`. What a shoe file may hold is tested in design.tests.
import json
import system { FakeDisk }
import server/scenarios { read_file, run_command, write_file }
import ./document
import ./helpers {
  derby_layout, edited, first_version_pair, grade_a_hide, layout_for, plain_pattern, sandal_json,
  sandal_layout, sandal_with, shoe_of,
}
import ./keep_pieces { carry_over }
import ./layout { Layout }
import ./machine { finish, layout_in, parts_in, shows, start, with_hide, with_sandals }
import ./nesting
import ./outline { Outline }
import ./piece { Piece }
import ./shoe { Shoe }
import ./storage
import ./tally

test "a layout keeps its shoe once the shoe file is gone, and passes it on" with scenarios {
  with_hide(() => {
    write_file("plain.json", document.encode(derby_layout(200, 120)))
    expect finish(start("linh.json --hide plain.json --shoe sandal.json"), "f\r".repeat(6) + "q")
      == 0
    scenarios.remove_file("sandal.json")
    expect run_command("linh.json --report").stdout.lines() == [
      "1 pair from 60.0 dm²: yield 8.5%, used 8.5%",
      "Size 40: 1 pair. The next needs: left mũi, right mũi, left strap ×2, right strap ×2",
      "Shoe: Dép quai",
    ]
    expect json.normalize(run_command("linh.json --print-shoe").stdout)
      == json.normalize(sandal_json)

    app = start("an.json --hide linh.json")
    expect shows(app, "left mũi, size 40") and finish(app, "q") == 0
    expect layout_in("an.json") == sandal_layout()
  })
}

test "a new file gets the shoe that's asked for on any hide, and otherwise the derby"
    with scenarios {
  hide = each("", "--sample", "--hide hide.json", "--width 10")
  with_hide(() => {
    for (name, option, shoe) in [
      ("linh.json", "--shoe sandal.json", "Dép quai"),
      ("an.json", "", "derby"),
    ] {
      expect finish(start("{name} {hide} {option}"), "q") == 0
      expect run_command("{name} --report").stdout.ends_with("\nShoe: {shoe}\n")
    }

    expect layout_in("linh.json").hide == layout_in("an.json").hide
  })
}

test "an older layout is left as it is, and its printed shoe cuts the same pair" with scenarios {
  with_hide(() => {
    write_file("old.json", first_version_pair())
    report = run_command("old.json --report").stdout
    expect report.starts_with("1 pair from 55.9 dm²: yield 24.7%, used 24.7%\n")
      and report.ends_with("\nShoe: derby\n")
    expect finish(start("old.json"), "q") == 0 and read_file("old.json") == first_version_pair()

    write_file("derby.json", run_command("old.json --print-shoe").stdout)
    expect finish(start("new.json --sample --shoe derby.json"), "f\r".repeat(12) + "q") == 0
    expect layout_in("new.json") == layout_in("old.json")
    expect run_command("new.json --report").stdout == report
  })
}

test "a bad shoe file makes no file, and its message names the place and the problem"
    with scenarios {
  (from, to, reason) = each(
    (`"per_foot": 2`, `"per_foot": 0`, `"parts[1].per_foot": must be 1 to 4`),
    ("strap", "mũi", `"parts[1].name": parts[0] is named mũi too`),
    ("strap", `\u001b[2J`, `"parts[1].name": must be 1 to 20 printable characters`),
    ("200", "364", `"parts[1].outline[0]": is over 400 mm from [0,0] in size 44`),
  )

  with_hide(() => {
    write_file("bad.json", sandal_with(from, to))
    outcome = run_command("new.json --sample --shoe bad.json")
    expect outcome.exit_code == 1 and read_file("new.json") is none
    expect outcome.stderr.ends_with("isn't a valid shoe: {reason}\n")
  })
}

// As the sandal's file gives them for its mũi.
const toe_angles = `"stretch": 90, "tolerance": 10`

fn angles(stretch: Int, tolerance: Int) -> Text {
  "\"stretch\": {stretch}, \"tolerance\": {tolerance}"
}

test "a shoe is refused if no turn would suit one of its parts" with scenarios {
  (stretch, tolerance, least) =
    each((92, 1, 2), (93, 1, 2), (32, 1, 2), (178, 1, 2), (91, 0, 1), (179, 0, 1))
  with_sandals(() => {
    write_file("bad.json", sandal_with(toe_angles, angles(stretch, tolerance)))
    for hide in ["", "--hide plain.json", "--hide linh.json --keep-pieces"] {
      outcome = run_command("new.json {hide} --shoe bad.json")
      expect outcome.exit_code == 1 and read_file("new.json") is none
      expect outcome.stderr.ends_with(
        "\"parts[0].tolerance\": must be at least {least} for a stretch of {stretch}, since pieces turn in steps of 5°\n"
      )
    }
  })
}

test "a tolerance that's too small is reported after any other fault, and the first part's first"
    with scenarios {
  (from, to, problem) = each(
    ("strap", "mũi", `"parts[1].name": parts[0] is named mũi too`),
    (angles(30, 5), angles(31, 0), `"parts[0].tolerance": must be at least 2`),
  )

  with_hide(() => {
    write_file("bad.json", edited(sandal_with(toe_angles, angles(92, 1)), from, to))
    outcome = run_command("new.json --shoe bad.json")
    expect outcome.exit_code == 1 and outcome.stderr.lines().size == 1
    expect outcome.stderr.contains("isn't a valid shoe: {problem}")
  })
}

test "a shoe file is read just if its parts can be placed, and is told the least tolerance for that"
    with Fs, Disk, FileInfo, FileControl = FakeDisk.new() {
  run_as_written()  // A fault of the disk would refuse any shoe.
  (stretch, leather) = (each(0..180), grade_a_hide(8, 8))
  tab: Outline = [(-5, -5), (5, -5), (5, 5), (-5, 5)]
  var design =
    copy shoe_of([plain_pattern("first", tab), plain_pattern("second", tab)]).design.value
  var least = 3
  for tolerance in reverse 0..=3 {
    (design.parts[1].stretch, design.parts[1].tolerance) = (stretch, tolerance)
    Fs.files["shoe.json"] = json.encode(design).into_bytes()

    layout = Layout.new(leather, Shoe.new(design))
    has_room = tally.parts_of_pair(layout.shoe, 40).all(part => {
      nesting.find_room(layout, Piece.new(part, 0, 0, 0)) is not none
    })

    if has_room { least = tolerance }
    accepted = storage.read_shoe("shoe.json") catch shoe.BadShoe(bad) {
      expect not has_room
      expect bad.reason.starts_with("\"parts[1].tolerance\": must be at least {least} for")
      continue
    }

    expect has_room and accepted == layout.shoe
  }
}

test "a part whose tolerance just reaches a turn can be placed" with scenarios {
  (stretch, tolerance) = each((92, 2), (91, 1), (90, 0), (179, 1))
  with_sandals(() => {
    write_file("tight.json", sandal_with(toe_angles, angles(stretch, tolerance)))
    expect finish(start("new.json --hide plain.json --shoe tight.json"), "f\rq") == 0
    expect parts_in("new.json") == ["left mũi"]
  })
}

test "a saved layout with a part that nobody could place can still be used, and corrected"
    with scenarios {
  too_tight = sandal_with(toe_angles, angles(92, 1))
  with_hide(() => {
    write_file("old.json", document.encode(layout_for(shoe.decode(too_tight))))
    expect finish(start("old.json"), "2f\rq") == 0 and shows(start("old.json"), "used 1.3%")
    expect run_command("old.json --report").stdout
      .starts_with("0 pairs from 60.0 dm²: yield 0.0%, used 1.3%\n")
    expect json.normalize(run_command("old.json --print-shoe").stdout) == json.normalize(too_tight)
    expect finish(start("a.json --hide old.json"), "q") == 0
    expect carry_over(sandal_json, "old.json").status == "Kept 1 of 1 piece."
  })
}

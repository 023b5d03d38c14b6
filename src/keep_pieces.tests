// `--keep-pieces`. Which pieces still fit a corrected shoe is tested in layout.tests.
import json
import extra/tui { Style }
import server/scenarios { HostProcess, becomes_true, read_file, run_command, wait, write_file }
import ./document
import ./helpers { edited, first_version_pair, sandal, sandal_json, sandal_pair, sandal_with }
import ./layout { Layout }
import ./machine {
  finish, frame, layout_in, parts_in, screen, shows, start, with_hide, with_sandals,
}

// The status line is the last but one of 24.
const status_row = 22

fn status(app: HostProcess) -> Text { screen(app).lines()[status_row].trim() }

// What a new file's first screen showed, and what the file held after quitting at once.
pub data Carried { status: Text, screen: Text, report: Text, layout: Layout }

// Starts an.json with the pieces in `other`, and with this shoe file if there is one.
pub fn carry_over(shoe_file: Str?, other: Str = "linh.json") -> Carried {
  scenarios.remove_file("an.json")
  if shoe_file is some(contents) { write_file("corrected.json", contents) }
  before = (read_file(other), read_file("corrected.json"))
  option = if shoe_file is none { "" } else { "--shoe corrected.json" }
  app = start("an.json --hide {other} --keep-pieces {option}")
  (first_status, first_screen) = (status(app), screen(app))
  expect finish(app, "q") == 0 and (read_file(other), read_file("corrected.json")) == before

  // Apart from the status line, it began as the file now reopens.
  reopened = start("an.json")
  expect screen(reopened).lines()[..status_row] == first_screen.lines()[..status_row]
  expect not status(reopened).contains("Kept") and finish(reopened, "q") == 0

  report = run_command("an.json --report").stdout
  Carried { status: first_status, screen: first_screen, report, layout: layout_in("an.json") }
}

test "a half-finished layout is handed out as it is" with scenarios {
  with_sandals(() => {
    carried = carry_over(none)
    expect carried.status == "Kept 6 of 6 pieces." and carried.screen.contains("left mũi, size 40")
    expect carried.layout == layout_in("linh.json")
    expect carried.report == run_command("linh.json --report").stdout
    expect carried.report.starts_with("1 pair from 60.0 dm²: yield 8.5%, used 8.5%\n")
    expect carry_over(none, "plain.json").status == "Kept 0 of 0 pieces."

    expect finish(start(), "\rq") == 0
    expect carry_over(none, "hide.json").status == "Kept 1 of 1 piece."
    expect carry_over(sandal_json, "hide.json").status == "Kept 0 of 1 piece."
  })
}

test "the count stays until the first key, and there's nothing to undo" with scenarios {
  with_sandals(() => {
    app = start("an.json --hide linh.json --keep-pieces")
    wait(3s)
    expect status(app) == "Kept 6 of 6 pieces." and parts_in("an.json").size == 6
    app.type_text("d")
    expect becomes_true(3s, () => not screen(app).contains("Kept"))
    app.type_text("u")
    expect shows(app, "There's nothing to undo.") and finish(app, "f\rq") == 0
    expect parts_in("an.json").size == 7 and layout_in("linh.json") == sandal_pair()
  })
}

test "the count is green if every piece is kept, and otherwise bold red" with scenarios {
  (option, count, style) = each(
    ("", "Kept 6 of 6 pieces.", Style { color: :green }),
    ("--shoe quai.json", "Kept 2 of 6 pieces.", Style { color: :red, bold: true }),
  )

  with_sandals(() => {
    write_file("quai.json", sandal_with("strap", "quai"))
    app = start("TERM=xterm-256color a.json --hide linh.json --keep-pieces {option}")
    drawn = frame(app).runs()[status_row][0]
    expect drawn.text.trim() == count and drawn.style == style
  })
}

test "without the option no piece is kept, and nothing is said of it" with scenarios {
  with_sandals(() => {
    app = start("new.json --hide linh.json")
    expect not screen(app).contains("Kept") and finish(app, "q") == 0
    expect parts_in("new.json").is_empty()
  })
}

test "a narrower strap stays where it lay, and yields less" with scenarios {
  with_sandals(() => {
    narrower =
      sandal_with("[-200,-10],[200,-10],[200,10],[-200,10]", "[-200,-8],[200,-8],[200,8],[-200,8]")
    carried = carry_over(narrower)
    strap = carried.layout.pieces[2]
    expect carried.status == "Kept 6 of 6 pieces."
    expect (strap.part.title(), strap.x, strap.y, strap.turn) == ("left strap", 25, 37, 55)
    expect carried.report.starts_with("1 pair from 60.0 dm²: yield 7.4%, used 7.4%\n")
    expect json.normalize(run_command("an.json --print-shoe").stdout) == json.normalize(narrower)
  })
}

test "pieces go by their names, and not by their places in the shoe's list" with scenarios {
  with_sandals(() => {
    var design = copy sandal().design.value
    design.parts.reverse()
    carried = carry_over(json.encode(design))
    first = carried.layout.pieces[0]
    expect carried.status == "Kept 6 of 6 pieces."
      and carried.screen.contains("left strap, size 40")
    expect (first.part.title(), first.x, first.y) == ("left mũi", 12, 8)
    expect carried.report.lines() == [
      "1 pair from 60.0 dm²: yield 8.5%, used 8.5%",
      "Size 40: 1 pair. The next needs: left strap ×2, right strap ×2, left mũi, right mũi",
      "Shoe: Dép quai",
    ]
  })
}

test "the pieces of a part that's renamed are left out" with scenarios {
  with_sandals(() => {
    renamed = sandal_with("strap", "quai")
    carried = carry_over(renamed)
    expect carried.status == "Kept 2 of 6 pieces." and carried.screen.contains("left quai, size 40")
    expect carried.report.lines() == [
      "0 pairs from 60.0 dm²: yield 0.0%, used 3.2%",
      "Size 40: 0 pairs. The next needs: left quai ×2, right quai ×2",
      "Shoe: Dép quai",
    ]
    expect carry_over(edited(renamed, "mũi", `mu\u0303i`)).status == "Kept 2 of 6 pieces."
    expect carry_over(edited(renamed, "mũi", "Mũi")).status == "Kept 0 of 6 pieces."
  })
}

test "kept pieces are counted by the new shoe's numbers per foot" with scenarios {
  (per_foot, totals, needs) = each(
    (1, "1 pair from 60.0 dm²: yield 5.8%, used 8.5%", "left mũi, right mũi"),
    (3, "0 pairs from 60.0 dm²: yield 0.0%, used 8.5%", "left strap, right strap"),
  )

  with_sandals(() => {
    carried = carry_over(sandal_with(`"per_foot": 2`, "\"per_foot\": {per_foot}"))
    expect carried.status == "Kept 6 of 6 pieces." and carried.report.lines()[0] == totals
    expect carried.report.lines()[1].ends_with("The next needs: {needs}")
  })
}

test "a size that the new shoe lacks is left out, and work goes on in the last that's kept"
    with scenarios {
  with_sandals(() => {
    write_file("copy.json", document.encode(layout_in("linh.json")))
    expect finish(start("copy.json"), "[".repeat(10) + "f\rf\rq") == 0

    fewer = carry_over(sandal_with(`"smallest": 30`, `"smallest": 35`), "copy.json")
    expect fewer.status == "Kept 6 of 8 pieces." and fewer.screen.contains("left mũi, size 40")
    expect fewer.report == run_command("linh.json --report").stdout

    same = carry_over(sandal_json, "copy.json")
    expect same.status == "Kept 8 of 8 pieces." and same.screen.contains("left strap, size 30")
    expect same.report.starts_with("1 pair from 60.0 dm²: yield 8.5%, used 10.3%\n")
  })
}

test "an older layout's pieces are kept for the derby, and not for a sandal" with scenarios {
  with_hide(() => {
    write_file("old.json", first_version_pair())
    carried = carry_over(none, "old.json")
    expect carried.status == "Kept 12 of 12 pieces."
    expect carried.report.starts_with("1 pair from 55.9 dm²: yield 24.7%, used 24.7%\n")
    expect carry_over(sandal_json, "old.json").status == "Kept 0 of 12 pieces."
  })
}

test "pieces that no longer fit aren't counted as kept, and the new file opens" with scenarios {
  with_sandals(() => {
    carried = carry_over(sandal_with(`"tolerance": 5`, `"tolerance": 4`))
    expect carried.status == "Kept 2 of 6 pieces."
    expect parts_in("an.json") == ["left mũi", "right mũi"]
  })
}

// The trainee's panel and keys.
part of view

fn cutting_keys(edit app: App) {
  for direction in Direction.all {
    (arrow, letter) = keys_for(direction)
    if ui.is_pressed(arrow, mods: :shift) or ui.is_pressed(:char(letter.upper_ascii())) {
      app.slide(direction)
    }
  }

  for kind in 0..9 {
    if is_typed("{kind + 1}") { app.choose_kind(kind) }
  }

  if is_typed("p") { app.step_kind(1) }
  if is_typed("P") { app.step_kind(-1) }
  if is_typed("m") { app.switch_foot() }
  if is_typed("[") { app.change_size(-1) }
  if is_typed("]") { app.change_size(1) }
  if is_typed("n") { app.choose_needed() }
  if typed_turn() is some(degrees) { app.turn_piece(degrees) }
  if is_typed("t") { app.turn_piece(180) }
  if is_typed("f") { app.find_room() }
  if ui.is_pressed(:enter) or is_typed(" ") { app.place() }
  if is_typed("x") { app.lift() }
  if ui.is_pressed(hiding_key) { app.is_piece_hidden = not app.is_piece_hidden }
}

fn title_with_size(part: Part) -> Text { "{part.title()}, size {part.size}" }

fn cutting_panel(app: App) {
  (part, pattern) = (app.part, app.part.pattern())
  ui.label(title_with_size(part), style: heading)
  ui.label("{pattern.per_foot} per foot")
  ui.label(grades_needed(pattern))
  ui.label("Its stretch is {app.in_hand().stretch}° ± {pattern.tolerance}°")
  ui.with_size((columns, rows) => progress(app, columns, rows))
}

fn progress(app: App, columns: Size, rows: Size) {
  (layout, size) = (app.layout(), app.part.size)
  missing = tally.missing(layout.shoe, layout.pieces, size)
  by_size = pairs_by_size(app, columns)

  // The table gets the rows that are left, so that it can't push the lines below off the screen.
  parts_table(app, missing, rows - 2 - by_size.size)
  ui.label("Pair {tally.pairs_of(layout.shoe, layout.pieces, size) + 1} is held back by the")
  more = missing.sum(need => need.count) - 1
  others = if more > 0 { " + {more} more" } else { "" }
  ui.label("{tally.holding_back(layout.shoe, layout.pieces, size).title()}{others}", style: wanted)
  for line in by_size { ui.label(line) }
}

fn pairs_by_size(app: App, columns: Size) -> List<Text> {
  counts = app.tally().sizes.map(row => "{row.size}×{row.pairs}")
  if counts.is_empty() { return [] }
  wrapping.at_spaces(
    "Pairs by size: {counts.join(" ")}",
    F64(columns),
    word => F64(word.char_count()),
  )
}

fn grades_needed(pattern: Pattern) -> Text {
  grades = FaceGrade.all.filter(grade => pattern.faces.any(face => face.grade == grade))
  letters = grades.map(grade => grade.name.upper_ascii()).join(", ")
  match pattern.faces.size {
    0 => "It's all hidden edge"
    1 => "Its face needs grade {letters}"
    else => "Its faces need grade {letters}"
  }
}

// How many of each part are placed. A mark shows those that the next pair lacks. If the parts don't
// all fit between the heading and the last row, it shows those around the one in hand.
fn parts_table(app: App, missing: [Need], rows: Int) {
  design = app.part.shoe.design.value
  shown = (rows - 2).clamp(1, design.parts.size)
  first = (app.part.kind - shown / 2).clamp(0, design.parts.size - shown)
  ui.label("Size {app.part.size}".pad_end(name_columns(design)) + "  left  right", style: heading)
  for kind in first..first + shown {
    ui.row(() => {
      chosen = Style { reverse: kind == app.part.kind }
      ui.label(
        "{kind + 1} {design.parts[kind].name}",
        style: chosen,
        width: :fixed(name_columns(design)),
      )
      for foot in Foot.all {
        is_lacking = missing.any(need => need.kind == kind and need.foot == foot)
        (mark, style) = if is_lacking { ("!", wanted) } else { (" ", Style {}) }
        count = tally.count_of(app.layout().pieces, Part { ..app.part, kind, foot })
        ui.label("{count}{mark} ".pad_start(count_columns), style: style)
      }
    })
  }

  ui.label(
    if shown < design.parts.size { "p P step through {design.parts.size} parts" } else { "" },
    style: muted,
  )
}

fn cutting_status(app: App) {
  if app.is_piece_hidden {
    under = app.layout().pieces.first_where(piece => piece.covers(app.cursor.x, app.cursor.y))
    ui.label("Under the cursor: {under.map(piece => title_with_size(piece.part)) else "no piece"}")
  } else if app.layout().refusal(app.in_hand()) is some(refusal) {
    ui.label("Not here: {refusal.message()}.", style: wanted)
  } else {
    ui.label("It fits here.", style: good)
  }
}

// The trainee's panel and keys.
part of view

fn cutting_keys(edit app: App) {
  for direction in Direction.all {
    (arrow, letter) = keys_for(direction)
    if ui.is_pressed(arrow, mods: :shift) or ui.is_pressed(:char(letter.upper_ascii())) {
      app.slide(direction)
    }
  }

  for kind in 0..9 {
    if is_typed("{kind + 1}") { app.choose_kind(kind) }
  }

  if is_typed("m") { app.switch_foot() }
  if is_typed("[") { app.change_size(-1) }
  if is_typed("]") { app.change_size(1) }
  if is_typed("n") { app.choose_needed() }
  if typed_turn() is some(degrees) { app.turn_piece(degrees) }
  if is_typed("t") { app.turn_piece(180) }
  if is_typed("f") { app.find_room() }
  if ui.is_pressed(:enter) or is_typed(" ") { app.place() }
  if is_typed("x") { app.lift() }
}

fn typed_turn() -> Int? {
  if is_typed("r") { return coarse_turn }
  if is_typed("R") { return -coarse_turn }
  if is_typed(",") { return nesting.turn_step }
  if is_typed(".") { return -nesting.turn_step }
  none
}

fn cutting_panel(app: App) {
  (part, pieces) = (app.part, app.layout().pieces)
  ui.label("{part.title()}, size {part.size}", style: heading)
  ui.label(grades_needed(part.pattern()))
  ui.label("Its stretch is {app.in_hand().stretch()}° ± {part.pattern().tolerance}°")
  ui.label("")

  missing = tally.missing(part.shoe, pieces, part.size)
  parts_table(app, missing)
  ui.label("")

  ui.label("Pair {tally.pairs_of(part.shoe, pieces, part.size) + 1} is held back by the")
  more = missing.sum(need => need.count) - 1
  others = if more > 0 { " + {more} more" } else { "" }
  ui.label("{tally.holding_back(part.shoe, pieces, part.size).title()}{others}", style: wanted)

  by_size = app.tally().sizes.map(row => "{row.size}×{row.pairs}")
  if not by_size.is_empty() { ui.text("\nPairs by size: {by_size.join(" ")}") }
}

fn grades_needed(pattern: Pattern) -> Text {
  grades = FaceGrade.all.filter(grade => pattern.faces.any(face => face.grade == grade))
  letters = grades.map(grade => grade.name.upper_ascii()).join(", ")
  match pattern.faces.size {
    0 => "It's all hidden edge"
    1 => "Its face needs grade {letters}"
    else => "Its faces need grade {letters}"
  }
}

// How many of each part are placed. A mark shows those that the next pair lacks.
fn parts_table(app: App, missing: [Need]) {
  ui.label("Size {app.part.size}          left  right", style: heading)
  for kind, pattern in app.part.shoe.design.parts {
    ui.row(() => {
      chosen = Style { reverse: kind == app.part.kind }
      ui.label("{kind + 1} {pattern.name}", style: chosen, width: :fixed(15))
      for foot in Foot.all {
        part = Part { ..app.part, kind, foot }
        (mark, style) = if missing.any(need => need.kind == kind and need.foot == foot) {
          ("!", wanted)
        } else {
          (" ", Style {})
        }

        ui.label("{tally.count_of(app.layout().pieces, part)}{mark} ".pad_start(7), style: style)
      }
    })
  }
}

fn cutting_status(app: App) {
  if app.layout().refusal(app.in_hand()) is some(refusal) {
    ui.label("Not here: {refusal.message()}.", style: wanted)
  } else {
    ui.label("It fits here.", style: good)
  }
}

// What the screen shows, and what each key does. This file lays out what the two jobs share.
import unicode
import extra/term_ui as ui
import extra/tui { Run, Style }
import unicode/wrapping
import ./app { App, Mode, Question, Tool, Unsaved }
import ./design { Design, FaceGrade, Pattern }
import ./grid { Direction }
import ./hide { Grade, turn_step }
import ./picture { Picture }
import ./shoe { Foot, Part }
import ./tally { Need }

part cutting_view, help_view, keys, marking_view

const heading = Style { bold: true }
const muted = Style { dim: true }
const good = Style { color: :green }
const bad = Style { color: :red, bold: true }
const wanted = Style { color: :yellow, bold: true }

// This runs again after every key or timer, so the state changes only inside handlers.
pub fn show(edit app: App) {
  ui.intercept_keys(event => intercept(edit app, event))
  lay_out(edit app)
  handle_keys(edit app)
  if app.shows_help { help_dialog(edit app) }
}

fn lay_out(edit app: App) {
  title_bar(app)
  ui.row(height: :fill, gap: 1, () => {
    table_picture(edit app)
    side_panel(app)
  })

  if app.unsaved is some(unsaved) { save_warning(unsaved) }
  status_line(app)

  // The help covers all but the last two rows, so the hint then makes way for the warning.
  if not (app.shows_help and app.unsaved is not none) { ui.label(hint(app.mode), style: muted) }
}

table title(mode: Mode) -> Str {
  :marking => "Marking the hide"
  :cutting => "Placing pieces"
}

table hint(mode: Mode) -> Str {
  :marking => "? keys  wasd move  Space pin  Enter fill  b brush  f all  Tab pieces  q quit"
  :cutting => "? keys  wasd move  WASD slide  r R turn  Enter place  x lift  Tab hide  q quit"
}

fn title_bar(app: App) {
  totals = app.tally()
  ui.row(gap: 3, padding: (1, 0), style: Style { reverse: true }, () => {
    ui.label(title(app.mode), style: heading)
    ui.spacer()
    ui.label(totals.pairs.with_noun("pair", "pairs"), style: heading)
    ui.label("yield {totals.yield_percent()}")
    ui.label("used {totals.used_percent()} of {tally.square_decimeters(totals.hide_mm2)}")
  })
}

fn table_picture(edit app: App) {
  ui.canvas((edit frame) => {
    // Following the cursor a second time changes nothing, so it's safe outside a handler.
    app.camera.follow(app.cursor, app.layout().hide, frame.columns, frame.rows * 2)
    var scene = Picture.new(app.layout(), app.camera, frame.columns, frame.rows)
    match app.mode {
      :cutting => if not app.is_piece_hidden { scene.add_held(app.in_hand(), app.layout()) }
      :marking => add_marker(edit scene, app)
    }

    scene.add_cell(app.cursor, :cursor)
    scene.draw(edit frame, app.look)
  })
}

// It's as wide in one job as in the other, so that Tab doesn't shift the picture.
fn side_panel(app: App) {
  design = app.part.shoe.design.value
  shoe_line = "Shoe: {design.name}"
  columns = max(name_columns(design) + 2 * count_columns, unicode.display_width(shoe_line))
  ui.column(width: :fixed(columns), () => {
    ui.label(shoe_line)
    match app.mode {
      :marking => marking_panel(app)
      :cutting => cutting_panel(app)
    }

    legend(app)
  })
}

const count_columns = 7

// The room for a part's number and name. With the counts, it's enough for every line with a name.
fn name_columns(design: Design) -> Size {
  widest = design.parts.map(pattern => unicode.display_width(pattern.name)).max()
    else panic("a shoe has parts")
  max(15, "{design.parts.size} ".size + widest)
}

fn legend(app: App) {
  ui.label(under_cursor(app), style: muted)
  ui.styled_text(
    Grade.all.reversed().flat_map(grade => {
      ink = picture.ink_of(grade)
      name = if grade is :scarred { "scar" } else { grade.name.upper_ascii() }
      swatch = app.look.character(ink, ink)
      [swatch, swatch, Run { text: " {name}  " }]
    }),
    wraps: false,
  )
}

fn under_cursor(app: App) -> Text {
  leather = app.layout().hide.at(app.cursor.x, app.cursor.y) else return "Here: no leather"
  stretch = if leather.stretch is some(axis) { "{axis}°" } else { "?" }
  "Here: {leather.grade().title}, stretch {stretch}"
}

// A reason that's too long loses its start, which is a path.
fn save_warning(unsaved: Unsaved) {
  start = "Not saved: "
  end = if unsaved.rescued_as is some(name) { ". Kept in {name}" } else { ". Not rescued" }
  ui.with_size(height: :fixed(1), (columns, _) => {
    reason = unicode.truncate_start(unsaved.reason, columns - start.size - end.size)
    ui.label("{start}{reason}{end}", style: bad)
  })
}

fn prompt(question: Question, pin_count: Int) -> Text {
  pins = pin_count.with_noun("pin", "pins")
  match question {
    :drop_pins => "Drop {pins}? y drops, any other key keeps."
    :quit => "Quit and drop {pins}? y quits, any other key stays."
  }
}

fn status_line(app: App) {
  if app.question is some(question) {
    return ui.label(prompt(question, app.marker.pins.size), style: wanted)
  }

  match app.notice {
    some(:done(message)) => ui.label(message, style: good)
    some(:warning(message)) => ui.label(message, style: bad)
    none => match app.mode {
      :marking => marking_status(app)
      :cutting => cutting_status(app)
    }
  }
}

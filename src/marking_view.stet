// The trainer's panel and keys.
part of view

fn marking_keys(edit app: App) {
  for index, tool in Tool.all {
    if is_typed("{index + 1}") { app.choose_tool(tool) }
  }

  if typed_turn() is some(degrees) { app.turn_stretch(degrees) }
  if is_typed(" ") { app.add_pin() }
  if ui.is_pressed(:backspace) { app.remove_pin() }
  if ui.is_pressed(:escape) { app.cancel_marking() }
  if ui.is_pressed(:enter) {
    if app.marker.pins.is_empty() { app.dab_brush() } else { app.fill_outline() }
  }

  if is_typed("f") { app.fill_hide() }
  if is_typed("b") { app.switch_brush() }
  if is_typed("[") { app.resize_brush(-1) }
  if is_typed("]") { app.resize_brush(1) }
}

// Draws the outline that's being pinned, or else the brush.
fn add_marker(edit scene: Picture, app: App) {
  pins = app.marker.pins
  if pins.is_empty() {
    return scene.add_spans(grid.disc(app.cursor, app.marker.radius), :trail)
  }

  scene.add_spans(grid.around(pins + [app.cursor]), :trail)
  for pin in pins { scene.add_cell(pin, :pin) }
}

fn centimeters(cells: Int) -> Text { "{F64(cells) / F64(grid.cells_per_cm)}" }

fn marking_panel(app: App) {
  marker = app.marker
  ui.label("Tool", style: heading)
  for index, tool in Tool.all {
    slope = if tool is :stretch {
      " {marker.stretch}° {picture.axis_mark(marker.stretch)}  (r R turn)"
    } else {
      ""
    }

    ui.label("{index + 1} {tool.title}{slope}", style: Style { reverse: tool == marker.tool })
  }

  ui.label("")
  ui.label("Brush {centimeters(2 * marker.radius + 1)} cm  ([ ] resize)")
  ui.label("At {centimeters(app.cursor.x)}, {centimeters(app.cursor.y)} cm")
  ui.spacer()
}

fn marking_status(app: App) {
  pins = app.marker.pins.size
  if app.marker.is_brush_down {
    ui.label("The brush is down. Move to paint, and press b to lift it.", style: wanted)
  } else if pins > 0 {
    ui.label("{pins.with_noun("pin", "pins")}. Enter fills, Backspace takes one out, Esc cancels.")
  } else {
    ui.label("Go around an area, pinning each corner with Space, and then press Enter.")
  }
}

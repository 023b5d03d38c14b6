// The keys that the two jobs have in common.
part of view

const stride_pixels = 8
const coarse_turn = 3 * turn_step
const hiding_key = tui.Key.char('h')

table keys_for(direction: Direction) -> (tui.Key, Char) {
  :left  => (:left, 'a')
  :right => (:right, 'd')
  :up    => (:up, 'w')
  :down  => (:down, 's')
}

// Ways to look around the table.
type Motion = move(Direction, pixels: Size) | zoom_in | zoom_out

const motion_keys: List<(tui.Key, Motion)> = Direction.all.flat_map(moving_keys)
  + [(:char('+'), :zoom_in), (:char('='), :zoom_in), (:char('-'), :zoom_out)]

fn moving_keys(direction: Direction) -> List<(tui.Key, Motion)> {
  (arrow, letter) = keys_for(direction)
  [(arrow, :move(direction, 1)), (:char(letter), :move(direction, stride_pixels))]
}

// This sees each key first, even with the help open. It returns true if the key is used up.
fn intercept(edit app: App, event: tui.Event) -> Bool {
  app.notice = none
  if not leaves_piece_hidden(event) { app.is_piece_hidden = false }
  if has_letter_outside_ascii(event) {
    app.notice = :warning("Turn off Vietnamese typing (Telex or VNI) to use the keys.")
  }

  takes_as_answer(edit app, event)
}

// The hiding key's own handler shows the piece again.
fn leaves_piece_hidden(event: tui.Event) -> Bool {
  :key(pressed, :plain) = event else return false
  pressed == hiding_key or motion_keys.any(((key, _)) => key == pressed)
}

// An accent may come by itself, after its letter.
fn is_letter_outside_ascii(typed: Char) -> Bool {
  Int(typed) > 127 and (unicode.is_letter(typed) or unicode.category(typed) is :nonspacing_mark)
}

fn has_letter_outside_ascii(event: tui.Event) -> Bool {
  match event {
    :key(:char(typed), _) => is_letter_outside_ascii(typed)
    :paste(text) => text.chars.any(is_letter_outside_ascii)
    else => false
  }
}

// A question takes every key but Ctrl-C.
fn takes_as_answer(edit app: App, event: tui.Event) -> Bool {
  if app.question is none or event is :key(:char('c'), :ctrl) { return false }
  if app.answer(is_yes: event is :key(:char('y'), :plain)) { ui.quit() }
  true
}

fn handle_keys(edit app: App) {
  match app.mode {
    :marking => marking_keys(edit app)
    :cutting => cutting_keys(edit app)
  }

  common_keys(edit app)
}

fn common_keys(edit app: App) {
  for (key, motion) in motion_keys {
    if not ui.is_pressed(key) { continue }
    match motion {
      :move(direction, pixels) => app.move(direction, pixels)
      :zoom_in => app.camera.zoom_in()
      :zoom_out => app.camera.zoom_out()
    }
  }

  if ui.is_pressed(:tab) { app.switch_mode() }
  if is_typed("u") { app.undo() }
  if is_typed("U") { app.redo() }
  if is_typed("v") { app.switch_look() }
  if is_typed("?") { app.shows_help = true }
  if is_typed("q") and app.ask_to_quit() { ui.quit() }
}

fn is_typed(letters: Str) -> Bool {
  letters.char_list().any(letter => ui.is_pressed(:char(letter)))
}

// In degrees. It turns the stretch for a trainer, and the piece for a trainee.
fn typed_turn() -> Int? {
  if is_typed("r") { return coarse_turn }
  if is_typed("R") { return -coarse_turn }
  if is_typed(",") { return turn_step }
  if is_typed(".") { return -turn_step }
  none
}

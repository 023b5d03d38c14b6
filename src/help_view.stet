// The list of keys.
part of view

const common_help = [
  ("arrows, w a s d", "move a little, or a lot"),
  ("+ -, v", "zoom, and switch between colors and letters"),
  ("Tab", "switch between marking the hide and placing pieces"),
  ("u U", "undo and redo"),
  ("q", "quit"),
]

const marking_help = [
  ("1 to 8", "choose a tool"),
  ("Space", "pin a corner of an outline"),
  ("Backspace, Esc", "take out the last pin, or all of them"),
  ("Enter", "fill the outline, or with no pins, dab the brush"),
  ("b", "put the brush down to paint as you move, or lift it"),
  ("[ ]", "make the brush smaller or larger"),
  ("f", "paint the whole hide"),
  ("r R  , .", "turn the stretch by 15°, or by 5°"),
]

const cutting_help = [
  ("1-9 p P, m, [ ]", "choose a part, its foot and its size"),
  ("n", "take the piece that's holding back the next pair"),
  ("r R  , .  t", "turn it by 15°, by 5°, or end for end"),
  ("W A S D", "slide it until it nestles (Shift-arrows do too)"),
  ("Enter, Space", "place it"),
  ("h", "hide it to see what's underneath, or show it"),
  ("x", "pick up the piece that's under the cursor"),
  ("f", "find out whether there's room for it anywhere"),
]

fn help_dialog(edit app: App) {
  ui.dialog("help", "Keys", width: :fixed(74), () => {
    match app.mode {
      :marking => help_lines(marking_help)
      :cutting => help_lines(cutting_help)
    }

    ui.separator()
    help_lines(common_help)
    ui.separator()
    ui.label("- / | \\ show the stretch, and ? shows that it isn't marked.")
    ui.label(match app.look {
      :colors => "Left pieces are blue and right ones green. Red breaks a rule."
      :letters => "Left pieces are < and right ones >. A ! breaks a rule."
    })

    ui.label("Esc closes this.", style: muted)
    if ui.is_pressed(:escape) or is_typed("?q") { app.shows_help = false }
  })
}

fn help_lines(lines: [(Str, Str)]) {
  for (keys, action) in lines {
    ui.styled_text([Run { text: keys.pad_end(17), style: heading }, Run { text: action }])
  }
}

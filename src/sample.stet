// A side of calf to practice on, with its backbone along the top and its neck at the right.
import ./grid { Point, Span }
import ./hide { Hide }

// The corners are in centimeters.
fn patch(corners: [(Int, Int)]) -> List<Span> {
  grid.polygon(corners.map(((x, y)) => Point { x: x * 10, y: y * 10 }), grid.cell_mm)
}

fn spot(x_cm: Int, y_cm: Int, radius: Size) -> List<Span> {
  grid.disc(Point { x: x_cm * grid.cells_per_cm, y: y_cm * grid.cells_per_cm }, radius)
}

pub fn calf_side() -> Hide {
  back: List<(Int, Int)> = [(5, 3), (30, 2), (60, 3), (84, 6), (99, 4), (102, 13), (100, 25)]
  front: List<(Int, Int)> = [(90, 33), (87, 44), (94, 58), (92, 69), (82, 70), (74, 59), (62, 62)]
  rear: List<(Int, Int)> = [
    (44, 63),
    (31, 58),
    (22, 70),
    (8, 71),
    (5, 62),
    (9, 49),
    (3, 34),
    (2, 15),
  ]

  var hide = Hide.new(104 * grid.cells_per_cm, 74 * grid.cells_per_cm)
  hide.paint(patch(back + front + rear), :leather)
  hide.paint(patch([(0, 0), (86, 0), (84, 26), (74, 46), (46, 53), (18, 50), (0, 43)]), :zone(:b))
  hide.paint(patch([(0, 0), (62, 0), (61, 18), (52, 32), (28, 39), (0, 36)]), :zone(:a))

  hide.paint(hide.whole_table(), :stretch(90))
  hide.paint(patch([(0, 46), (24, 52), (32, 60), (32, 74), (0, 74)]), :stretch(135))
  hide.paint(patch([(104, 38), (80, 44), (72, 60), (72, 74), (104, 74)]), :stretch(45))

  hide.paint(patch([(36, 20), (42, 24), (41, 24)]), :scar)
  hide.paint(patch([(66, 30), (70, 37), (69, 37)]), :scar)
  hide.paint(spot(14, 42, 2) + spot(91, 16, 3), :scar)
  hide.paint(spot(52, 56, 3), :hole)
  hide
}

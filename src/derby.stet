// The built-in shoe: a cap-toe derby, with six parts for each foot. Its toe points right, and the
// parts that are hardest to find a place for come first.
//
// Older layouts don't carry their shoe, so changing this one can make them break a rule, and then
// they won't open. test/patterns.stet has a fingerprint of the shapes.
import json
import ./design { Design }

const file: [u8] = embed "derby.json"

pub const drawing: Design = json.decode_strict<Design>(file) catch e { panic("{e}") }

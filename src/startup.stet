// Gets the layout that a run begins with, from its file or by a recipe.
import io
import system
import ./app { Notice }
import ./derby
import ./document
import ./failure { Failure }
import ./grid
import ./hide { Hide }
import ./layout { Layout }
import ./options { Recipe }
import ./sample
import ./shoe { Shoe }
import ./storage { Storage }

// The notice is for the status line, until the first key.
pub data Opened { storage: Storage, layout: Layout, notice: Notice? = none }

pub fn open(path: Path) -> Opened {
  (storage, saved) = read_layout(path)
  if saved is some(layout) { Opened { storage, layout } } else { by_recipe(storage, Recipe {}) }
}

pub fn create(path: Path, recipe: Recipe) -> Opened {
  (storage, saved) = read_layout(path)
  if saved is not none {
    fail Failure {
      message: "{path.display()} already exists. Open it with no options, or name a new file",
    }
  }

  by_recipe(storage, recipe)
}

pub fn existing_layout(path: Path) -> Layout {
  read_layout(path).1 else fail Failure { message: "{path.display()} doesn't exist" }
}

fn by_recipe(take storage: Storage, recipe: Recipe) -> Opened {
  chosen: Shoe? = if recipe.shoe is some(path) { read_shoe(path) } else { none }
  hide = match recipe.hide {
    :sample => sample.calf_side()
    :empty_table(width, height) => Hide.new(width * grid.cells_per_cm, height * grid.cells_per_cm)
    :other(path, keeps_pieces) => {
      other = existing_layout(path)
      return copy_of(storage, other, chosen else other.shoe, keeps_pieces)
    }
  }

  Opened { storage, layout: Layout.new(hide, chosen else derby.built_in()) }
}

fn copy_of(take storage: Storage, other: Layout, shoe: Shoe, keeps_pieces: Bool) -> Opened {
  if not keeps_pieces {
    return Opened { storage, layout: Layout.new(other.hide, shoe) }
  }

  layout = other.carried_over(shoe)
  Opened { storage, notice: kept_notice(layout.pieces.size, other.pieces.size), layout }
}

fn kept_notice(kept: Size, total: Size) -> Notice {
  message = "Kept {kept.with_commas()} of {total.with_noun("piece")}."
  if kept == total { :done(message) } else { :warning(message) }
}

fn read_layout(path: Path) -> (Storage, Layout?) { explaining(path, () => storage.open(path)) }
fn read_shoe(path: Path) -> Shoe { explaining(path, () => storage.read_shoe(path)) }

// Puts into words why `reader` couldn't read this file.
fn explaining<T>(
  path: Path,
  reader: fn() -> T fails io.Error | document.Invalid | shoe.BadShoe,
) -> T {
  reader() catch e {
    message: LogLine = match e {
      io.Error(problem) => "can't read {problem}"
      document.Invalid(invalid) =>
        "{path.display()} isn't a valid layout: {system.unquoted_line(invalid.reason)}"
      shoe.BadShoe(bad) => "{path.display()} isn't a valid shoe: {system.unquoted_line(bad.reason)}"
    }

    fail Failure { message }
  }
}

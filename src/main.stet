// hidecut FILE
//
// Plans how to cut shoes from a hide. The layout is saved in FILE as it changes.
import cli
import io
import extra/term_ui as ui
import ./options { Job }
import ./session
import ./shoe
import ./startup
import ./storage { Storage }
import ./tally

// A file is only ever replaced by `Storage.save`, which first looks at what it holds.
claim never uses files except [files.read, io.save_new, Storage.save]

fn run(path: Path, job: Job) -> ui.Ending {
  match job {
    :open => return session.run(path, startup.open(path))
    :create(recipe) => return session.run(path, startup.create(path, recipe))
    :report => Console.print(tally.report(startup.existing_layout(path)))
    :print_shoe => Console.print(shoe.encode(startup.existing_layout(path).shoe))
  }

  :quit
}

pub fn main() -> u8 {
  (path, job) = options.read() catch e { return cli.report(e) }
  ending = run(path, job) catch failure { return io.report(1, "hidecut: {failure.message}") }
  match ending {
    :quit => 0
    :interrupted => 130  // as a shell reports Ctrl-C
  }
}

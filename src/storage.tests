// Keeping a layout in its own file, while the disk fails or other people use that file.
import system { FakeDisk }
import server/scenarios { read_file, set_disk_fault, start_command, wait, write_file }
import ./helpers { derby_layout }
import ./machine {
  finish, layout_in, parts_in, place, rename, shows, start, wait_for_save, with_hide,
}

test "whatever fails, the file holds the old layout or the new one" with scenarios {
  with_hide(() => {
    app = start()
    exit_code = simulate(() => finish(app, "\rq"))
    parts = parts_in("hide.json")
    expect parts == ["left vamp"] or (parts.is_empty() and exit_code != 0)
  })
}

test "two trainees who quit at once on one file both keep their work" with scenarios {
  with_hide(() => {
    write_file("rescued-1.json", "taken")
    (first, second) = (start(), start())
    first.type_text("5\rq")
    second.type_text("6\rq")
    expect Set.of([first.wait_for_exit(10s), second.wait_for_exit(10s)])
      == Set.of([some(0), some(1)])
    expect (parts_in("hide.json") + parts_in("rescued-2.json")).sorted()
      == ["left heel", "left tongue"]
    expect read_file("rescued-1.json") == "taken"
  })
}

test "two trainers who start the same new file at once both keep their hides" with scenarios {
  with_hide(() => {
    first = start_command("new.json --width 10", has_terminal: true)
    second = start_command("new.json --width 20", has_terminal: true)
    expect shows(first, "q quit") and shows(second, "q quit")
    expect Set.of([finish(first, "q"), finish(second, "q")]) == Set.of([some(0), some(1)])
    widths = ["new.json", "rescued-1.json"].map(name => layout_in(name).hide.width)
    expect widths.sorted() == [20, 40]
  })
}

test "work that somebody else saves is kept, even just after one of our saves failed"
    with scenarios {
  fault: scenarios.DiskFault = each(:ok, :full, :error_after(1))
  with_hide(() => {
    app = start()
    set_disk_fault(fault)
    app.type_text("5f\r")
    wait_for_save()
    set_disk_fault(:ok)

    theirs = document.encode(derby_layout(50, 50))
    write_file("hide.json", theirs)
    app.type_text("6f\r")
    expect shows(app, "Not saved: somebody else has changed the file")
    expect finish(app, "q") == 1 and read_file("hide.json") == theirs
    expect parts_in("rescued-1.json") == ["left heel", "left tongue"]
  })
}

test "work isn't lost if its file is replaced after the last change" with scenarios {
  with_hide(() => {
    app = start()
    app.type_text("\r")
    wait_for_save()

    theirs = document.encode(derby_layout(50, 50))
    write_file("hide.json", theirs)
    expect finish(app, "q") == 1 and read_file("hide.json") == theirs
    expect parts_in("rescued-1.json") == ["left vamp"]
  })
}

test "work isn't lost if its file is deleted after the last change" with scenarios {
  with_hide(() => {
    app = start()
    app.type_text("\r")
    wait_for_save()
    scenarios.remove_file("hide.json")
    expect finish(app, "q") == 0 and read_file("hide.json") is not none
    expect parts_in("hide.json") == ["left vamp"]
  })
}

test "a file that's moved away while the disk fails is still ours when it's put back"
    with scenarios {
  fault: scenarios.DiskFault = each(:full, :error)
  with_hide(() => {
    app = start()
    rename("hide.json", "away.json")
    set_disk_fault(fault)
    place(app, 1)
    wait(3s)
    expect shows(app, "Not saved")
    set_disk_fault(:ok)
    rename("away.json", "hide.json")
    expect finish(app, "q") == 0 and parts_in("hide.json") == ["left vamp"]
  })
}

test "somebody who only looks doesn't undo another's work" with scenarios {
  with_hide(() => {
    (trainer, trainee) = (start(), start())
    expect finish(trainee, "\rq") == 0 and finish(trainer, "ddq") == 0
    expect parts_in("hide.json") == ["left vamp"]
  })
}

test "a failing disk is reported, and saving resumes when it works" with scenarios {
  fault: scenarios.DiskFault = each(:full, :error, :error_after(1))
  with_hide(() => {
    app = start()
    set_disk_fault(fault)
    app.type_text("5f\r")
    expect shows(app, "Not saved")
    set_disk_fault(:ok)
    expect finish(app, "6f\rq") == 0 and parts_in("hide.json") == ["left heel", "left tongue"]
  })
}

type Happening =
  | we_change
  | we_undo
  | we_save
  | they_write
  | they_delete
  | they_move
  | disk_fills
  | disk_clears

test "whatever befalls the file, a save that succeeds leaves our work there, and none destroys theirs" (
  happenings: List<Happening>,
) with Fs, Disk, FileInfo, FileControl = FakeDisk.new() {
  run_as_written()  // The disk's faults are among the happenings.

  // Our versions are one cell high and theirs are two, and each change makes ours wider.
  original = derby_layout(1, 1)
  Fs.files["hide.json"] = document.encode(original).into_bytes()
  var storage = open("hide.json").0, width = 1, has_worked = false
  var theirs: List<u8>? = none, moved: List<u8>? = none
  for happening in happenings.first_items(30) {
    match happening {
      :we_change => width += 1
      :we_undo => width = max(width - 1, 1)
      :they_write => {
        contents = document.encode(derby_layout(width, 2)).into_bytes()
        (Fs.files["hide.json"], theirs) = (contents, contents)
      }
      :they_delete => {
        _ = Fs.files.swap_remove("hide.json")
        theirs = none
      }
      // They move our file away, or put it back if its name is still free.
      :they_move => if theirs is none {
        held = Fs.files.swap_remove("hide.json")
        if held is none and moved is some(contents) { Fs.files["hide.json"] = contents }
        moved = held
      }
      :disk_fills => Fs.free_bytes = 0
      :disk_clears => Fs.free_bytes = 1_000_000
      :we_save => {
        layout = derby_layout(width, 1)
        has_worked = has_worked or layout != original
        var is_saved = true
        storage.save("hide.json", layout) catch _ { is_saved = false }

        held = Fs.files.get("hide.json")
        if is_saved and has_worked { expect held == document.encode(layout).into_bytes() }
        if is_saved and has_worked { moved = none }  // That copy is now out of date.
        if theirs is not none { expect held == theirs }
        if not has_worked or (theirs is none and Fs.free_bytes > 0) { expect is_saved }
      }
    }
  }
}

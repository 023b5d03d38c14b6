// These tests use a simulated machine, and most of them run the real program on it.
import system { FakeDisk }
import unix
import server/scenarios { power_loss, read_file, set_disk_fault, start_command, wait, write_file }
import ./helpers { derby_layout, grade_a_hide }
import ./machine {
  finish, layout_in, parts_in, place, rename, rescued_files, shows, start, wait_for_save, with_hide,
}

test "the work is saved however the program ends" with scenarios {
  ending = each("q", "\x03", "term", "hup")
  with_hide(() => {
    app = start()
    app.type_text("\r")
    expect shows(app, "Placed")
    match ending {
      "term" => app.signal(:term)
      "hup" => app.signal(:hup)
      else => app.type_text(ending)
    }

    expect app.wait_for_exit(10s) is not none and parts_in("hide.json") == ["left vamp"]
    expect shows(start(), "right vamp + 10 more")
  })
}

test "saving goes on during a question, which doesn't hold up Ctrl-C or a signal" with scenarios {
  (ending, exit_code) = each(("y", 0), ("\x03", 130), ("term", 143))
  with_hide(() => {
    app = start()
    app.type_text("\r\t7 \tq")
    wait_for_save()
    expect shows(app, "Quit and drop 1 pin?") and parts_in("hide.json") == ["left vamp"]
    if ending == "term" { app.signal(:term) } else { app.type_text(ending) }
    expect app.wait_for_exit(10s) == exit_code
    expect layout_in("hide.json").hide == grade_a_hide(60, 60)
  })
}

test "closing the window just after quitting doesn't lose the last change" with scenarios {
  with_hide(() => {
    app = start()
    set_disk_fault(:slow(200ms))
    app.type_text("\rq")
    wait(100ms)
    app.signal(:hup)
    expect app.wait_for_exit(10s) is not none and parts_in("hide.json") == ["left vamp"]
  })
}

// SIGINT after another signal is left out, since that's how a user insists on stopping at once.
test "no signal loses the work, whenever it comes as the program ends" (percent_of_sync: u8)
    with scenarios {
  set_time_limit(120s)
  (ending, signal): (Str, unix.SignalKind) =
    each(("q", :hup), ("q", :term), ("\x03", :int), ("\x03", :quit), ("hup", :hup), ("hup", :term))
  (sync_time, is_file_taken) = (each(200ms, 3s), each(false, true))
  with_hide(() => {
    app = start()
    if is_file_taken { write_file("hide.json", "taken") }
    app.type_text("\r")
    wait(50ms)
    set_disk_fault(:slow(sync_time))
    if ending == "hup" { app.signal(:hup) } else { app.type_text(ending) }
    wait(sync_time * percent_of_sync / 100)
    app.signal(signal)
    expect app.wait_for_exit(60s) is not none
    expect parts_in(if is_file_taken { "rescued-1.json" } else { "hide.json" }) == ["left vamp"]
    expect rescued_files().size == Int(is_file_taken)
  })
}

test "a change survives a power cut a moment later" with scenarios {
  with_hide(() => {
    start().type_text("\r?")
    wait_for_save()
    power_loss()
    expect parts_in("hide.json") == ["left vamp"]
  })
}

test "whatever fails, the file holds the old layout or the new one" with scenarios {
  with_hide(() => {
    app = start()
    exit_code = simulate(() => finish(app, "\rq"))
    parts = parts_in("hide.json")
    expect parts == ["left vamp"] or (parts.is_empty() and exit_code != 0)
  })
}

test "two trainees who quit at once on one file both keep their work" with scenarios {
  with_hide(() => {
    write_file("rescued-1.json", "taken")
    (first, second) = (start(), start())
    first.type_text("5\rq")
    second.type_text("6\rq")
    expect Set.of([first.wait_for_exit(10s), second.wait_for_exit(10s)])
      == Set.of([some(0), some(1)])
    expect (parts_in("hide.json") + parts_in("rescued-2.json")).sorted()
      == ["left heel", "left tongue"]
    expect read_file("rescued-1.json") == "taken"
  })
}

test "two trainers who start the same new file at once both keep their hides" with scenarios {
  with_hide(() => {
    first = start_command("new.json --width 10", has_terminal: true)
    second = start_command("new.json --width 20", has_terminal: true)
    expect shows(first, "q quit") and shows(second, "q quit")
    expect Set.of([finish(first, "q"), finish(second, "q")]) == Set.of([some(0), some(1)])
    widths = ["new.json", "rescued-1.json"].map(name => layout_in(name).hide.width)
    expect widths.sorted() == [20, 40]
  })
}

test "work that somebody else saves is kept, even just after one of our saves failed"
    with scenarios {
  fault: scenarios.DiskFault = each(:ok, :full, :error_after(1))
  with_hide(() => {
    app = start()
    set_disk_fault(fault)
    app.type_text("5f\r")
    wait_for_save()
    set_disk_fault(:ok)

    theirs = document.encode(derby_layout(50, 50))
    write_file("hide.json", theirs)
    app.type_text("6f\r")
    expect shows(app, "Not saved: somebody else has changed the file")
    expect finish(app, "q") == 1 and read_file("hide.json") == theirs
    expect parts_in("rescued-1.json") == ["left heel", "left tongue"]
  })
}

test "work isn't lost if its file is replaced after the last change" with scenarios {
  with_hide(() => {
    app = start()
    app.type_text("\r")
    wait_for_save()

    theirs = document.encode(derby_layout(50, 50))
    write_file("hide.json", theirs)
    expect finish(app, "q") == 1 and read_file("hide.json") == theirs
    expect parts_in("rescued-1.json") == ["left vamp"]
  })
}

test "work isn't lost if its file is deleted after the last change" with scenarios {
  with_hide(() => {
    app = start()
    app.type_text("\r")
    wait_for_save()
    scenarios.remove_file("hide.json")
    expect finish(app, "q") == 0 and read_file("hide.json") is not none
    expect parts_in("hide.json") == ["left vamp"]
  })
}

test "a file that's moved away while the disk fails is still ours when it's put back"
    with scenarios {
  fault: scenarios.DiskFault = each(:full, :error)
  with_hide(() => {
    app = start()
    rename("hide.json", "away.json")
    set_disk_fault(fault)
    place(app, 1)
    wait(3s)
    expect shows(app, "Not saved")
    set_disk_fault(:ok)
    rename("away.json", "hide.json")
    expect finish(app, "q") == 0 and parts_in("hide.json") == ["left vamp"]
  })
}

test "somebody who only looks doesn't undo another's work" with scenarios {
  with_hide(() => {
    (trainer, trainee) = (start(), start())
    expect finish(trainee, "\rq") == 0 and finish(trainer, "ddq") == 0
    expect parts_in("hide.json") == ["left vamp"]
  })
}

test "a failing disk is reported, and saving resumes when it works" with scenarios {
  fault: scenarios.DiskFault = each(:full, :error, :error_after(1))
  with_hide(() => {
    app = start()
    set_disk_fault(fault)
    app.type_text("5f\r")
    expect shows(app, "Not saved")
    set_disk_fault(:ok)
    expect finish(app, "6f\rq") == 0 and parts_in("hide.json") == ["left heel", "left tongue"]
  })
}

type Happening =
  | we_change
  | we_undo
  | we_save
  | they_write
  | they_delete
  | they_move
  | disk_fills
  | disk_clears

test "whatever befalls the file, a save that succeeds leaves our work there, and none destroys theirs" (
  happenings: List<Happening>,
) with Fs, Disk, FileInfo, FileControl = FakeDisk.new() {
  run_as_written()  // The disk's faults are among the happenings.

  // Our versions are one cell high and theirs are two, and each change makes ours wider.
  original = derby_layout(1, 1)
  Fs.files["hide.json"] = document.encode(original).into_bytes()
  var storage = open("hide.json").0, width = 1, has_worked = false
  var theirs: List<u8>? = none, moved: List<u8>? = none
  for happening in happenings.first_items(30) {
    match happening {
      :we_change => width += 1
      :we_undo => width = max(width - 1, 1)
      :they_write => {
        contents = document.encode(derby_layout(width, 2)).into_bytes()
        (Fs.files["hide.json"], theirs) = (contents, contents)
      }
      :they_delete => {
        _ = Fs.files.swap_remove("hide.json")
        theirs = none
      }
      // They move our file away, or put it back if its name is still free.
      :they_move => if theirs is none {
        held = Fs.files.swap_remove("hide.json")
        if held is none and moved is some(contents) { Fs.files["hide.json"] = contents }
        moved = held
      }
      :disk_fills => Fs.free_bytes = 0
      :disk_clears => Fs.free_bytes = 1_000_000
      :we_save => {
        layout = derby_layout(width, 1)
        has_worked = has_worked or layout != original
        var is_saved = true
        storage.save("hide.json", layout) catch _ { is_saved = false }

        held = Fs.files.get("hide.json")
        if is_saved and has_worked { expect held == document.encode(layout).into_bytes() }
        if is_saved and has_worked { moved = none }  // That copy is now out of date.
        if theirs is not none { expect held == theirs }
        if not has_worked or (theirs is none and Fs.free_bytes > 0) { expect is_saved }
      }
    }
  }
}

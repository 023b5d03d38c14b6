// These tests use a simulated machine, and most of them run the real program on it.
import system { FakeDisk }
import unix
import server/scenarios {
  HostProcess, power_loss, read_file, run_command, set_disk_fault, start_command, wait, write_file,
}
import ./helpers { derby_layout, grade_a_hide, left_piece, sandal, sandal_pair }
import ./machine {
  add_link, finish, layout_in, parts_in, place, rename, rescued_files, screen, set_mode, shows,
  start, wait_for_save, with_hide,
}

test "the work is saved however the program ends" with scenarios {
  ending = each("q", "\x03", "term", "hup")
  with_hide(() => {
    app = start()
    app.type_text("\r")
    expect shows(app, "Placed")
    match ending {
      "term" => app.signal(:term)
      "hup" => app.signal(:hup)
      else => app.type_text(ending)
    }

    expect app.wait_for_exit(10s) is not none and parts_in("hide.json") == ["left vamp"]
    expect shows(start(), "right vamp + 10 more")
  })
}

test "saving goes on during a question, which doesn't hold up Ctrl-C or a signal" with scenarios {
  (ending, exit_code) = each(("y", 0), ("\x03", 130), ("term", 143))
  with_hide(() => {
    app = start()
    app.type_text("\r\t7 \tq")
    wait_for_save()
    expect shows(app, "Quit and drop 1 pin?") and parts_in("hide.json") == ["left vamp"]
    if ending == "term" { app.signal(:term) } else { app.type_text(ending) }
    expect app.wait_for_exit(10s) == exit_code
    expect layout_in("hide.json").hide == grade_a_hide(60, 60)
  })
}

test "closing the window just after quitting doesn't lose the last change" with scenarios {
  with_hide(() => {
    app = start()
    set_disk_fault(:slow(200ms))
    app.type_text("\rq")
    wait(100ms)
    app.signal(:hup)
    expect app.wait_for_exit(10s) is not none and parts_in("hide.json") == ["left vamp"]
  })
}

// SIGINT after another signal is left out, since that's how a user insists on stopping at once.
test "no signal loses the work, whenever it comes as the program ends" (percent_of_sync: u8)
    with scenarios {
  set_time_limit(120s)
  (ending, signal): (Str, unix.SignalKind) =
    each(("q", :hup), ("q", :term), ("\x03", :int), ("\x03", :quit), ("hup", :hup), ("hup", :term))
  (sync_time, is_file_taken) = (each(200ms, 3s), each(false, true))
  with_hide(() => {
    app = start()
    if is_file_taken { write_file("hide.json", "taken") }
    app.type_text("\r")
    wait(50ms)
    set_disk_fault(:slow(sync_time))
    if ending == "hup" { app.signal(:hup) } else { app.type_text(ending) }
    wait(sync_time * percent_of_sync / 100)
    app.signal(signal)
    expect app.wait_for_exit(60s) is not none
    expect parts_in(if is_file_taken { "rescued-1.json" } else { "hide.json" }) == ["left vamp"]
    expect rescued_files().size == Int(is_file_taken)
  })
}

test "a change survives a power cut a moment later" with scenarios {
  with_hide(() => {
    start().type_text("\r?")
    wait_for_save()
    power_loss()
    expect parts_in("hide.json") == ["left vamp"]
  })
}

test "whatever fails, the file holds the old layout or the new one" with scenarios {
  with_hide(() => {
    app = start()
    exit_code = simulate(() => finish(app, "\rq"))
    parts = parts_in("hide.json")
    expect parts == ["left vamp"] or (parts.is_empty() and exit_code != 0)
  })
}

test "two trainees who quit at once on one file both keep their work" with scenarios {
  with_hide(() => {
    write_file("rescued-1.json", "taken")
    (first, second) = (start(), start())
    first.type_text("5\rq")
    second.type_text("6\rq")
    expect Set.of([first.wait_for_exit(10s), second.wait_for_exit(10s)])
      == Set.of([some(0), some(1)])
    expect (parts_in("hide.json") + parts_in("rescued-2.json")).sorted()
      == ["left heel", "left tongue"]
    expect read_file("rescued-1.json") == "taken"
  })
}

test "two trainers who start the same new file at once both keep their hides" with scenarios {
  with_hide(() => {
    first = start_command("new.json --width 10", has_terminal: true)
    second = start_command("new.json --width 20", has_terminal: true)
    expect shows(first, "q quit") and shows(second, "q quit")
    expect Set.of([finish(first, "q"), finish(second, "q")]) == Set.of([some(0), some(1)])
    widths = ["new.json", "rescued-1.json"].map(name => layout_in(name).hide.width)
    expect widths.sorted() == [20, 40]
  })
}

test "work that somebody else saves is kept, even just after one of our saves failed"
    with scenarios {
  fault: scenarios.DiskFault = each(:ok, :full, :error_after(1))
  with_hide(() => {
    app = start()
    set_disk_fault(fault)
    app.type_text("5f\r")
    wait_for_save()
    set_disk_fault(:ok)

    theirs = document.encode(derby_layout(50, 50))
    write_file("hide.json", theirs)
    app.type_text("6f\r")
    expect shows(app, "Not saved: somebody else has changed the file")
    expect finish(app, "q") == 1 and read_file("hide.json") == theirs
    expect parts_in("rescued-1.json") == ["left heel", "left tongue"]
  })
}

test "work isn't lost if its file is replaced after the last change" with scenarios {
  with_hide(() => {
    app = start()
    app.type_text("\r")
    wait_for_save()

    theirs = document.encode(derby_layout(50, 50))
    write_file("hide.json", theirs)
    expect finish(app, "q") == 1 and read_file("hide.json") == theirs
    expect parts_in("rescued-1.json") == ["left vamp"]
  })
}

test "work isn't lost if its file is deleted after the last change" with scenarios {
  with_hide(() => {
    app = start()
    app.type_text("\r")
    wait_for_save()
    scenarios.remove_file("hide.json")
    expect finish(app, "q") == 0 and read_file("hide.json") is not none
    expect parts_in("hide.json") == ["left vamp"]
  })
}

test "a file that's moved away while the disk fails is still ours when it's put back"
    with scenarios {
  fault: scenarios.DiskFault = each(:full, :error)
  with_hide(() => {
    app = start()
    rename("hide.json", "away.json")
    set_disk_fault(fault)
    place(app, 1)
    wait(3s)
    expect shows(app, "Not saved")
    set_disk_fault(:ok)
    rename("away.json", "hide.json")
    expect finish(app, "q") == 0 and parts_in("hide.json") == ["left vamp"]
  })
}

test "somebody who only looks doesn't undo another's work" with scenarios {
  with_hide(() => {
    (trainer, trainee) = (start(), start())
    expect finish(trainee, "\rq") == 0 and finish(trainer, "ddq") == 0
    expect parts_in("hide.json") == ["left vamp"]
  })
}

test "a failing disk is reported, and saving resumes when it works" with scenarios {
  fault: scenarios.DiskFault = each(:full, :error, :error_after(1))
  with_hide(() => {
    app = start()
    set_disk_fault(fault)
    app.type_text("5f\r")
    expect shows(app, "Not saved")
    set_disk_fault(:ok)
    expect finish(app, "6f\rq") == 0 and parts_in("hide.json") == ["left heel", "left tongue"]
  })
}

test "a layout that can't be saved anywhere is printed" with scenarios {
  with_hide(() => {
    app = start()
    set_disk_fault(:full)
    expect finish(app, "\rq") == 1 and app.terminal_output().contains(`"turn":0,"x":30,"y":30`)
  })
}

test "a rescued layout has its shoe" with scenarios {
  with_hide(() => {
    app = start("nowhere/linh.json --hide hide.json --shoe sandal.json")
    scenarios.remove_file("sandal.json")
    expect finish(app, "\rq") == 1 and parts_in("rescued-1.json") == ["left mũi"]
    expect layout_in("rescued-1.json").shoe == sandal()
  })
}

type Happening =
  | we_change
  | we_undo
  | we_save
  | they_write
  | they_delete
  | they_move
  | disk_fills
  | disk_clears

test "whatever befalls the file, a save that succeeds leaves our work there, and none destroys theirs" (
  happenings: List<Happening>,
) with Fs, Disk, FileInfo, FileControl = FakeDisk.new() {
  run_as_written()  // The disk's faults are among the happenings.

  // Our versions are one cell high and theirs are two, and each change makes ours wider.
  original = derby_layout(1, 1)
  Fs.files["hide.json"] = document.encode(original).into_bytes()
  var storage = open("hide.json").0, width = 1, has_worked = false
  var theirs: List<u8>? = none, moved: List<u8>? = none
  for happening in happenings.first_items(30) {
    match happening {
      :we_change => width += 1
      :we_undo => width = max(width - 1, 1)
      :they_write => {
        contents = document.encode(derby_layout(width, 2)).into_bytes()
        (Fs.files["hide.json"], theirs) = (contents, contents)
      }
      :they_delete => {
        _ = Fs.files.swap_remove("hide.json")
        theirs = none
      }
      // They move our file away, or put it back if its name is still free.
      :they_move => if theirs is none {
        held = Fs.files.swap_remove("hide.json")
        if held is none and moved is some(contents) { Fs.files["hide.json"] = contents }
        moved = held
      }
      :disk_fills => Fs.free_bytes = 0
      :disk_clears => Fs.free_bytes = 1_000_000
      :we_save => {
        layout = derby_layout(width, 1)
        has_worked = has_worked or layout != original
        var is_saved = true
        storage.save("hide.json", layout) catch _ { is_saved = false }

        held = Fs.files.get("hide.json")
        if is_saved and has_worked { expect held == document.encode(layout).into_bytes() }
        if is_saved and has_worked { moved = none }  // That copy is now out of date.
        if theirs is not none { expect held == theirs }
        if not has_worked or (theirs is none and Fs.free_bytes > 0) { expect is_saved }
      }
    }
  }
}

fn start_and_lose_folder() -> HostProcess {
  write_file("class/notes.txt", "buy thread")
  app = start("class/linh.json --sample")
  place(app, 1)
  rename("class", "away")
  app
}

test "work that can't be saved is rescued before the program is killed" with scenarios {
  with_hide(() => {
    app = start_and_lose_folder()
    place(app, 11)
    expect shows(app, `Not saved: "class/linh.json": no such file or folder`)
    expect shows(app, "Kept in rescued-1.json")
    app.type_text("6")
    place(app, 1)
    app.signal(:kill)
    expect run_command("rescued-1.json --report").stdout
      .starts_with("1 pair from 55.9 dm²: yield 24.7%, used 25.7%")
    expect read_file("rescued-2.json") is none
  })
}

test "once the folder is back, the warning goes and the rescued file is left" with scenarios {
  with_hide(() => {
    app = start_and_lose_folder()
    place(app, 1)
    expect shows(app, "Kept in rescued-1.json")
    rename("away", "class")
    wait_for_save()
    expect not screen(app).contains("Not saved") and not screen(app).contains("Kept in")
    place(app, 10)
    expect finish(app, "q") == 0
    for (name, pieces, used) in [("class/linh.json", 12, "24.7%"), ("rescued-1.json", 2, "7.5%")] {
      expect parts_in(name).size == pieces
      expect run_command("{name} --report").stdout.contains("used {used}")
    }
  })
}

test "a rescued file that somebody else changes is left for the first free number" with scenarios {
  with_hide(() => {
    theirs = document.encode(derby_layout(50, 50))
    write_file("rescued-1.json", theirs)
    app = start("linh.json --sample")
    place(app, 1)
    write_file("linh.json", theirs)
    expect shows(app, "Kept in rescued-2.json")
    write_file("rescued-2.json", theirs)
    expect shows(app, "Kept in rescued-3.json")

    expect finish(app, "f\rq") == 1 and parts_in("rescued-3.json").size == 2
    expect app.terminal_output()
      .contains("the layout is saved in rescued-3.json instead: somebody else has changed the file")
    expect ["linh.json", "rescued-1.json", "rescued-2.json"].all(name => read_file(name) == theirs)
    expect read_file("rescued-4.json") is none
  })
}

test "a rescue that fails is reported, and tried again" with scenarios {
  with_hide(() => {
    app = start()
    set_mode(".", 0o555)
    place(app, 1)
    expect shows(app, "Not saved") and shows(app, "Not rescued")
    set_mode("hide.json", 0o444)
    set_mode(".", 0o755)
    expect shows(app, "Kept in rescued-1.json") and parts_in("rescued-1.json") == ["left vamp"]
  })
}

test "neither a long path nor the help hides why the work isn't saved, or where it is"
    with scenarios {
  keys = each("", "?", "\t?")
  with_hide(() => {
    app = start("{"nowhere/".repeat(30)}linh.json --width 10")
    app.type_text(keys)
    wait_for_save()
    for words in ["Not saved: ", "no such file or folder", "Kept in rescued-1.json"] {
      expect screen(app).contains(words)
    }
  })
}

test "a rescue leaves alone whatever else has its name, or takes it later" with scenarios {
  (obstacle, comes_later) =
    (each("folder", "link", "broken link", "far link", "private"), each(false, true))
  with_hide(() => {
    hide_before = read_file("hide.json")
    app = start_and_lose_folder()
    if comes_later {
      place(app, 1)
      scenarios.remove_file("rescued-1.json")
    }

    match obstacle {
      "folder" => write_file("rescued-1.json/notes.txt", "buy thread")
      "link" => add_link("rescued-1.json", "hide.json")
      "far link" => add_link("rescued-1.json", "/share/class/linh.json")
      "broken link" => add_link("rescued-1.json", "missing.json")
      else => {
        write_file("rescued-1.json", "taken")
        set_mode("rescued-1.json", 0)
      }
    }

    place(app, 1)
    expect shows(app, "Kept in rescued-2.json")
    expect parts_in("rescued-2.json").size == 2 + Int(comes_later)
    expect read_file("hide.json") == hide_before and read_file("missing.json") is none
  })
}

test "trainees who lose their folder at once each keep to a rescued file of their own"
    with scenarios {
  with_hide(() => {
    apps = ["linh", "minh", "an"].map(
      name => start_command("class/{name}.json --hide hide.json", has_terminal: true)
    )

    // Their layouts are all the same when they're first rescued.
    expect apps.all(app => shows(app, "Kept in"))
    for index, app in apps { app.type_text("{index + 4}\r") }
    wait_for_save()
    screens = apps.map(app => screen(app))
    power_loss()
    expect rescued_files().size == 3
    for index, part in ["left inner quarter", "left heel", "left tongue"] {
      expect rescued_files()
        .any((name, _) => screens[index].contains(name) and parts_in(name) == [part])
    }
  })
}

test "a signal in the middle of a rescue makes no second copy" with scenarios {
  delay = 100ms * each(0..10)
  with_hide(() => {
    app = start_and_lose_folder()
    set_disk_fault(:slow(200ms))
    wait(300ms + delay)
    app.signal(:hup)
    expect app.wait_for_exit(10s) is not none and rescued_files().keys() == ["rescued-1.json"]
    expect parts_in("rescued-1.json") == ["left vamp"]
  })
}

test "a rescue that fails at any point is finished in the same file"
    with Fs, Disk, FileInfo, FileControl = FakeDisk.new() {
  run_as_written()  // It tries each of the disk's faults itself.
  Fs.failing_changes = [each(0..20)]
  var rescue = Rescue.new()
  for width in 1..=2 {
    _ = rescue.save(derby_layout(width, 1)) catch _ { "" }
  }

  Fs.failing_changes = []
  expect rescue.save(derby_layout(3, 1)) == "rescued-1.json"
  expect open("rescued-1.json").1 == derby_layout(3, 1)
}

test "a rescued file whose pieces are kept isn't taken for this run's own" with scenarios {
  trouble = each("full", "failing", "protected")
  with_hide(() => {
    theirs = document.encode(sandal_pair())
    write_file("rescued-1.json", theirs)
    match trouble {
      "full" => set_disk_fault(:full, optional: true)
      "failing" => set_disk_fault(:error, optional: true)
      else => set_mode(".", 0o555)
    }

    // The layout that it has to rescue is byte for byte the one in that file.
    app = start("nowhere/an.json --hide rescued-1.json --keep-pieces")
    expect shows(app, "Not rescued")
    set_disk_fault(:ok)
    set_mode(".", 0o755)
    expect finish(app, "f\rq") == 1 and read_file("rescued-1.json") == theirs
    expect parts_in("rescued-2.json").size == 7
  })
}

test "whatever fails, the file that the pieces came from isn't changed" with scenarios {
  with_hide(() => {
    var layout = derby_layout(60, 60)
    layout.place(left_piece(:tongue, 11, 6))
    theirs = document.encode(layout)
    write_file("rescued-1.json", theirs)
    app = start("nowhere/an.json --hide rescued-1.json --keep-pieces")
    simulate(() => wait(2500ms))
    _ = finish(app, "6f\rq")
    expect read_file("rescued-1.json") == theirs
  })
}

table Target | path: Str {
  own        | "class/linh.json"
  first      | "rescued-1.json"
  second     | "rescued-2.json"
}

type Step = place | undo | overwrite(Target) | delete(Target) | fill_disk | fail_syncs | mend_disk
type Steps = List<Step> where it.size <= 16

test "whatever befalls the files, the work is where the screen says, and nobody's is destroyed" (
  steps: Steps,
) with scenarios {
  set_time_limit(120s)
  with_hide(() => {
    write_file(Target.own.path, document.encode(derby_layout(120, 60)))
    app = start(Target.own.path)
    place(app, 1)

    theirs = document.encode(derby_layout(50, 50))
    var pieces = 1, taken = Set<Text>(), fault: scenarios.DiskFault = :ok
    for step in steps {
      match step {
        :place => {
          app.type_text("6f\r")
          pieces += 1
        }
        :undo => {
          app.type_text("u")
          pieces = max(pieces - 1, 0)
        }
        :overwrite(target) => {
          write_file(target.path, theirs)
          taken.add(target.path)
        }
        :delete(target) => {
          scenarios.remove_file(target.path)
          _ = taken.swap_remove(target.path)
        }
        :fill_disk => fault = :full
        :fail_syncs => fault = :error_after(1)
        :mend_disk => fault = :ok
      }

      set_disk_fault(fault, optional: true)
      before = rescued_files()
      wait(1s)

      (shown, rescued) = (screen(app), rescued_files())
      ours = rescued.keys().filter(name => not taken.has(name))
      expect taken.all(path => read_file(path) == theirs) and ours.size <= 1
      if fault is :ok {
        expect shown.contains("Not saved") == taken.has(Target.own.path)
      }

      if not shown.contains("Not saved") {
        expect parts_in(Target.own.path).size == pieces and rescued == before
      } else if shown.contains("Not rescued") {
        expect fault is not :ok
      } else {
        expect ours is [name] and shown.contains("Kept in {name}") and parts_in(name).size == pieces
      }
    }
  })
}

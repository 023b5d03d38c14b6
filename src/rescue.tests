// Where the work goes when its own file can't be saved, and what the screen then says.
import system { FakeDisk }
import server/scenarios {
  HostProcess, power_loss, read_file, run_command, set_disk_fault, start_command, wait, write_file,
}
import ./document
import ./helpers { derby_layout, left_piece, sandal, sandal_pair }
import ./machine {
  add_link, finish, layout_in, parts_in, place, rename, rescued_files, screen, set_mode, shows,
  start, wait_for_save, with_hide,
}
import ./storage { Rescue }

// Saves one piece in class/linh.json, and then moves that folder away.
fn start_and_lose_folder() -> HostProcess {
  write_file("class/notes.txt", "buy thread")
  app = start("class/linh.json --sample")
  place(app, 1)
  rename("class", "away")
  app
}

test "work that can't be saved is rescued before the program is killed" with scenarios {
  with_hide(() => {
    app = start_and_lose_folder()
    place(app, 11)
    expect shows(app, `Not saved: "class/linh.json": no such file or folder`)
    expect shows(app, "Kept in rescued-1.json")
    app.type_text("6")
    place(app, 1)
    app.signal(:kill)
    expect run_command("rescued-1.json --report").stdout
      .starts_with("1 pair from 55.9 dm²: yield 24.7%, used 25.7%")
    expect read_file("rescued-2.json") is none
  })
}

test "a rescued layout has its shoe" with scenarios {
  with_hide(() => {
    app = start("nowhere/linh.json --hide hide.json --shoe sandal.json")
    scenarios.remove_file("sandal.json")
    expect finish(app, "\rq") == 1 and parts_in("rescued-1.json") == ["left mũi"]
    expect layout_in("rescued-1.json").shoe == sandal()
  })
}

test "once the folder is back, the warning goes and the rescued file is left" with scenarios {
  with_hide(() => {
    app = start_and_lose_folder()
    place(app, 1)
    expect shows(app, "Kept in rescued-1.json")
    rename("away", "class")
    wait_for_save()
    expect not screen(app).contains("Not saved") and not screen(app).contains("Kept in")
    place(app, 10)
    expect finish(app, "q") == 0
    for (name, pieces, used) in [("class/linh.json", 12, "24.7%"), ("rescued-1.json", 2, "7.5%")] {
      expect parts_in(name).size == pieces
      expect run_command("{name} --report").stdout.contains("used {used}")
    }
  })
}

test "a rescued file that somebody else changes is left for the first free number" with scenarios {
  with_hide(() => {
    theirs = document.encode(derby_layout(50, 50))
    write_file("rescued-1.json", theirs)
    app = start("linh.json --sample")
    place(app, 1)
    write_file("linh.json", theirs)
    expect shows(app, "Kept in rescued-2.json")
    write_file("rescued-2.json", theirs)
    expect shows(app, "Kept in rescued-3.json")

    expect finish(app, "f\rq") == 1 and parts_in("rescued-3.json").size == 2
    expect app.terminal_output()
      .contains("the layout is saved in rescued-3.json instead: somebody else has changed the file")
    expect ["linh.json", "rescued-1.json", "rescued-2.json"].all(name => read_file(name) == theirs)
    expect read_file("rescued-4.json") is none
  })
}

test "a rescue that fails is reported, and tried again" with scenarios {
  with_hide(() => {
    app = start()
    set_mode(".", 0o555)
    place(app, 1)
    expect shows(app, "Not saved") and shows(app, "Not rescued")
    set_mode("hide.json", 0o444)
    set_mode(".", 0o755)
    expect shows(app, "Kept in rescued-1.json") and parts_in("rescued-1.json") == ["left vamp"]
  })
}

test "a layout that can't be saved anywhere is printed" with scenarios {
  with_hide(() => {
    app = start()
    set_disk_fault(:full)
    expect finish(app, "\rq") == 1 and app.terminal_output().contains(`"turn":0,"x":30,"y":30`)
  })
}

test "neither a long path nor the help hides why the work isn't saved, or where it is"
    with scenarios {
  keys = each("", "?", "\t?")
  with_hide(() => {
    app = start("{"nowhere/".repeat(30)}linh.json --width 10")
    app.type_text(keys)
    wait_for_save()
    for words in ["Not saved: ", "no such file or folder", "Kept in rescued-1.json"] {
      expect screen(app).contains(words)
    }
  })
}

test "a rescue leaves alone whatever else has its name, or takes it later" with scenarios {
  (obstacle, comes_later) =
    (each("folder", "link", "broken link", "far link", "private"), each(false, true))
  with_hide(() => {
    hide_before = read_file("hide.json")
    app = start_and_lose_folder()
    if comes_later {
      place(app, 1)
      scenarios.remove_file("rescued-1.json")
    }

    match obstacle {
      "folder" => write_file("rescued-1.json/notes.txt", "buy thread")
      "link" => add_link("rescued-1.json", "hide.json")
      "far link" => add_link("rescued-1.json", "/share/class/linh.json")
      "broken link" => add_link("rescued-1.json", "missing.json")
      else => {
        write_file("rescued-1.json", "taken")
        set_mode("rescued-1.json", 0)
      }
    }

    place(app, 1)
    expect shows(app, "Kept in rescued-2.json")
    expect parts_in("rescued-2.json").size == 2 + Int(comes_later)
    expect read_file("hide.json") == hide_before and read_file("missing.json") is none
  })
}

test "trainees who lose their folder at once each keep to a rescued file of their own"
    with scenarios {
  with_hide(() => {
    apps = ["linh", "minh", "an"].map(
      name => start_command("class/{name}.json --hide hide.json", has_terminal: true)
    )

    // Their layouts are all the same when they're first rescued.
    expect apps.all(app => shows(app, "Kept in"))
    for index, app in apps { app.type_text("{index + 4}\r") }
    wait_for_save()
    screens = apps.map(app => screen(app))
    power_loss()
    expect rescued_files().size == 3
    for index, part in ["left inner quarter", "left heel", "left tongue"] {
      expect rescued_files()
        .any((name, _) => screens[index].contains(name) and parts_in(name) == [part])
    }
  })
}

test "a signal in the middle of a rescue makes no second copy" with scenarios {
  delay = 100ms * each(0..10)
  with_hide(() => {
    app = start_and_lose_folder()
    set_disk_fault(:slow(200ms))
    wait(300ms + delay)
    app.signal(:hup)
    expect app.wait_for_exit(10s) is not none and rescued_files().keys() == ["rescued-1.json"]
    expect parts_in("rescued-1.json") == ["left vamp"]
  })
}

test "a rescue that fails at any point is finished in the same file"
    with Fs, Disk, FileInfo, FileControl = FakeDisk.new() {
  run_as_written()  // It tries each of the disk's faults itself.
  Fs.failing_changes = [each(0..20)]
  var rescue = Rescue.new()
  for width in 1..=2 {
    _ = rescue.save(derby_layout(width, 1)) catch _ { "" }
  }

  Fs.failing_changes = []
  expect rescue.save(derby_layout(3, 1)) == "rescued-1.json"
  expect storage.open("rescued-1.json").1 == derby_layout(3, 1)
}

test "a rescued file whose pieces are kept isn't taken for this run's own" with scenarios {
  trouble = each("full", "failing", "protected")
  with_hide(() => {
    theirs = document.encode(sandal_pair())
    write_file("rescued-1.json", theirs)
    match trouble {
      "full" => set_disk_fault(:full, optional: true)
      "failing" => set_disk_fault(:error, optional: true)
      else => set_mode(".", 0o555)
    }

    // The layout that it has to rescue is byte for byte the one in that file.
    app = start("nowhere/an.json --hide rescued-1.json --keep-pieces")
    expect shows(app, "Not rescued")
    set_disk_fault(:ok)
    set_mode(".", 0o755)
    expect finish(app, "f\rq") == 1 and read_file("rescued-1.json") == theirs
    expect parts_in("rescued-2.json").size == 7
  })
}

test "whatever fails, the file that the pieces came from isn't changed" with scenarios {
  with_hide(() => {
    var layout = derby_layout(60, 60)
    layout.place(left_piece(:tongue, 11, 6))
    theirs = document.encode(layout)
    write_file("rescued-1.json", theirs)
    app = start("nowhere/an.json --hide rescued-1.json --keep-pieces")
    simulate(() => wait(2500ms))
    _ = finish(app, "6f\rq")
    expect read_file("rescued-1.json") == theirs
  })
}

table Target | path: Str {
  own        | "class/linh.json"
  first      | "rescued-1.json"
  second     | "rescued-2.json"
}

type Step = place | undo | overwrite(Target) | delete(Target) | fill_disk | fail_syncs | mend_disk
type Steps = List<Step> where it.size <= 16

test "whatever befalls the files, the work is where the screen says, and nobody's is destroyed" (
  steps: Steps,
) with scenarios {
  set_time_limit(120s)
  with_hide(() => {
    write_file(Target.own.path, document.encode(derby_layout(120, 60)))
    app = start(Target.own.path)
    place(app, 1)

    theirs = document.encode(derby_layout(50, 50))
    var pieces = 1, taken = Set<Text>(), fault: scenarios.DiskFault = :ok
    for step in steps {
      match step {
        :place => {
          app.type_text("6f\r")
          pieces += 1
        }
        :undo => {
          app.type_text("u")
          pieces = max(pieces - 1, 0)
        }
        :overwrite(target) => {
          write_file(target.path, theirs)
          taken.add(target.path)
        }
        :delete(target) => {
          scenarios.remove_file(target.path)
          _ = taken.swap_remove(target.path)
        }
        :fill_disk => fault = :full
        :fail_syncs => fault = :error_after(1)
        :mend_disk => fault = :ok
      }

      set_disk_fault(fault, optional: true)
      before = rescued_files()
      wait(1s)

      (shown, rescued) = (screen(app), rescued_files())
      ours = rescued.keys().filter(name => not taken.has(name))
      expect taken.all(path => read_file(path) == theirs) and ours.size <= 1
      if fault is :ok {
        expect shown.contains("Not saved") == taken.has(Target.own.path)
      }

      if not shown.contains("Not saved") {
        expect parts_in(Target.own.path).size == pieces and rescued == before
      } else if shown.contains("Not rescued") {
        expect fault is not :ok
      } else {
        expect ours is [name] and shown.contains("Kept in {name}") and parts_in(name).size == pieces
      }
    }
  })
}

// When the layout is saved: every second, and however the program ends. test/run.stet does the same
// with keys waiting, which takes real time.
import unix
import server/scenarios { power_loss, set_disk_fault, wait, write_file }
import ./helpers { grade_a_hide }
import ./machine { layout_in, parts_in, rescued_files, shows, start, wait_for_save, with_hide }

test "a change survives a power cut a moment later" with scenarios {
  with_hide(() => {
    start().type_text("\r?")
    wait_for_save()
    power_loss()
    expect parts_in("hide.json") == ["left vamp"]
  })
}

test "the work is saved however the program ends" with scenarios {
  ending = each("q", "\x03", "term", "hup")
  with_hide(() => {
    app = start()
    app.type_text("\r")
    expect shows(app, "Placed")
    match ending {
      "term" => app.signal(:term)
      "hup" => app.signal(:hup)
      else => app.type_text(ending)
    }

    expect app.wait_for_exit(10s) is not none and parts_in("hide.json") == ["left vamp"]
    expect shows(start(), "right vamp + 10 more")
  })
}

test "saving goes on during a question, which doesn't hold up Ctrl-C or a signal" with scenarios {
  (ending, exit_code) = each(("y", 0), ("\x03", 130), ("term", 143))
  with_hide(() => {
    app = start()
    app.type_text("\r\t7 \tq")
    wait_for_save()
    expect shows(app, "Quit and drop 1 pin?") and parts_in("hide.json") == ["left vamp"]
    if ending == "term" { app.signal(:term) } else { app.type_text(ending) }
    expect app.wait_for_exit(10s) == exit_code
    expect layout_in("hide.json").hide == grade_a_hide(60, 60)
  })
}

test "closing the window just after quitting doesn't lose the last change" with scenarios {
  with_hide(() => {
    app = start()
    set_disk_fault(:slow(200ms))
    app.type_text("\rq")
    wait(100ms)
    app.signal(:hup)
    expect app.wait_for_exit(10s) is not none and parts_in("hide.json") == ["left vamp"]
  })
}

// SIGINT after another signal is left out, since that's how a user insists on stopping at once.
test "no signal loses the work, whenever it comes as the program ends" (percent_of_sync: u8)
    with scenarios {
  set_time_limit(120s)
  (ending, signal): (Str, unix.SignalKind) =
    each(("q", :hup), ("q", :term), ("\x03", :int), ("\x03", :quit), ("hup", :hup), ("hup", :term))
  (sync_time, is_file_taken) = (each(200ms, 3s), each(false, true))
  with_hide(() => {
    app = start()
    if is_file_taken { write_file("hide.json", "taken") }
    app.type_text("\r")
    wait(50ms)
    set_disk_fault(:slow(sync_time))
    if ending == "hup" { app.signal(:hup) } else { app.type_text(ending) }
    wait(sync_time * percent_of_sync / 100)
    app.signal(signal)
    expect app.wait_for_exit(60s) is not none
    expect parts_in(if is_file_taken { "rescued-1.json" } else { "hide.json" }) == ["left vamp"]
    expect rescued_files().size == Int(is_file_taken)
  })
}

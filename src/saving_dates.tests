// Which steps are kept, and which round the game opens on, after the date is set back.
import server/scenarios { move_clock, remove_file, set_disk_fault, wait }
import ./machine {
  at_home, come_back, open, press, quit, screen, until_drawn, until_saved, usual_save,
}
import ./reading { expect_to_show }

test "setting the date back loses nothing" with scenarios {
  by = each(50ms, 24h)
  at_home(() => {
    var window = open()
    press(window, "1", until_drawn)
    move_clock(0s - by)
    press(window, "2n", until_drawn)
    wait(1s)
    window = come_back(window)
    press(window, "p", until_drawn)
    expect_to_show(screen(window), ["Round 1 of", "▲3 ▼0", "▲5 ▼0"])
    quit(window)
  })
}

test "steps from before the date was set back don't return once it has caught up" with scenarios {
  is_moved = each(false, true)
  at_home(() => {
    var first = open()
    press(first, "1", until_saved)
    move_clock(0s - 1h)
    first = come_back(first)
    second = open()
    press(first, "a", until_saved)
    move_clock(2h)
    if is_moved { remove_file(usual_save) }
    press(second, "np", until_saved)
    quit(second)
    if is_moved { press(first, "np", until_saved) }
    window = come_back(first)
    expect_to_show(screen(window), ["steeped 0"])
    quit(window)
  })
}

test "steps don't lose to those that they replaced, though those had replaced a third's"
    with scenarios {
  at_home(() => {
    (first, second) = (open(), open())
    press(first, "2", until_saved)
    remove_file(usual_save)
    press(second, "1", until_saved)
    press(first, "np", until_saved)
    remove_file(usual_save)
    move_clock(0s - 1h)
    press(second, "a", until_saved)
    move_clock(each(2h, 0s - 1h))
    press(first, "np", until_saved)
    expect_to_show(screen(come_back(first)), ["steeped 0"])
  })
}

test "a hint doesn't choose the opening round after the date is set back" with scenarios {
  time_before_hint = each(0s, 2h)
  at_home(() => {
    earlier = open()
    press(earlier, "1", until_saved)
    quit(earlier)
    move_clock(0s - 1h)
    (first, second) = (open(), open())
    press(first, "nn1", until_saved)
    quit(first)
    move_clock(time_before_hint)
    press(second, "h", until_saved)
    window = come_back(second)
    expect_to_show(screen(window), ["Round 3 of", "▲4 ▼0"])
    press(window, "ppa a", until_saved)
    expect_to_show(screen(window), ["☆············"])
    quit(window)
  })
}

test "a hint that comes during a save doesn't save that round's visit again" with scenarios {
  at_home(() => {
    earlier = open()
    press(earlier, "1", until_saved)
    quit(earlier)
    move_clock(0s - 1h)
    (first, second) = (open(), open())
    set_disk_fault(:stalled("/home"))
    press(first, "n", until_drawn)
    press(first, "h", until_drawn)
    set_disk_fault(:ok)
    wait(50ms)
    press(second, "nn", until_saved)
    quit(first)
    expect_to_show(screen(come_back(second)), ["Round 3 of"])
  })
}

test "a hint that retries a failed save doesn't make it the latest, after the date is set back"
    with scenarios {
  at_home(() => {
    earlier = open()
    press(earlier, "1", until_saved)
    quit(earlier)
    move_clock(0s - 1h)
    (first, second) = (open(), open())
    set_disk_fault(:full)
    press(first, "2n", until_saved)
    set_disk_fault(:ok)
    press(second, "ann", until_saved)
    press(first, "h", until_saved)
    quit(first)
    window = come_back(second)
    expect_to_show(screen(window), ["Round 3 of"])
    press(window, "pp", until_saved)
    expect_to_show(screen(window), ["▲0 ▼5", "steeped 0"])
  })
}

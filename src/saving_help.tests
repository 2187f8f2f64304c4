// How a try's help is saved, by one window and then by two.
import server/scenarios { read_file_bytes, remove_file, set_disk_fault, wait }
import ./machine {
  at_home, come_back, cut_power, is_warning, open, press, quit, saved_help, screen, star,
  until_drawn, until_saved, usual_save,
}
import ./reading { expect_to_show }

test "a try's help is saved within a second, and not as a later try's" with scenarios {
  cases: List<(Text, List<Bool>)> = [
    ("h", [true]),
    ("1h", [true]),
    ("1hr", [true, false]),
    ("1rh", [false, true]),
    ("1rhur", [false, false]),
  ]
  (keys, help) = each(cases)
  at_home(() => {
    press(open(), keys, until_drawn)
    wait(1s)
    cut_power()
    expect saved_help() == help
  })
}

test "a hint that helps no new try leaves the save alone" with scenarios {
  keys = each("2a ", star, "h1")
  at_home(() => {
    var window = open()
    press(window, keys, until_drawn)
    window = come_back(window)
    remove_file(usual_save)
    press(window, "h", until_drawn)
    quit(window)
    expect read_file_bytes(usual_save) is none
  })
}

test "coming back changes no star, earned or still to be earned" with scenarios {
  (before, after, mark) = each(
    ("h", star, "☆"),
    ("1hr", "ua a", "☆"),
    ("1rh", "ua a", "★"),
    ("h1r", star, "★"),
    ("h{star}", "", "☆"),
    ("h{star}uuuu", star, "☆"),
    ("h{star}r", "", "☆"),
    ("h{star}r", star, "★"),
    ("{star}rh{star}", "", "★"),
  )
  at_home(() => {
    var window = open()
    press(window, before, until_drawn)
    window = come_back(window)
    press(window, after, until_drawn)
    expect_to_show(screen(window), ["{mark}············"])
    shown = screen(window)
    window = come_back(window)
    expect screen(window) == shown
    quit(window)
  })
}

test "help that can't be saved is warned of, and is saved once that works" with scenarios {
  at_home(() => {
    window = open()
    press(window, "1", until_drawn)
    wait(1s)
    set_disk_fault(:full)
    press(window, "h", until_drawn)
    expect is_warning(window)
    set_disk_fault(:ok)
    quit(window)
    expect saved_help() == [true]
  })
}

test "a hint that comes while a save is being written is saved too" with scenarios {
  at_home(() => {
    var window = open()
    press(window, "1", until_drawn)
    wait(1s)
    set_disk_fault(:stalled("/home"))
    press(window, "a", until_drawn)
    press(window, "h", until_drawn)
    set_disk_fault(:ok)
    wait(1s)
    window.signal(:kill)
    window = open()
    press(window, " a", until_drawn)
    expect_to_show(screen(window), ["☆············"])
    quit(window)
  })
}

test "undoing a restart still ends its try's help" with scenarios {
  keys = each("1|r|h|u|r", "1|r|h|ur", "1|r|h|q|ur", "1|r|hur")
  at_home(() => {
    var window = open()
    for some_keys in keys.split('|') {
      if some_keys == "q" {
        window = come_back(window)
      } else {
        press(window, some_keys, until_saved)
      }
    }

    window = come_back(window)
    press(window, star, until_saved)
    expect_to_show(screen(window), ["★············"])
    quit(window)
  })
}

test "help that's undone while its save hangs or fails goes to no new try" with scenarios {
  is_hung = each(false, true)
  (keys, help) = each(("ur", [false, false]), ("urh", [false, true]))
  at_home(() => {
    window = open()
    press(window, "1r", until_saved)
    set_disk_fault(if is_hung { :stalled("/home") } else { :full })
    press(window, "h", until_saved)
    press(window, keys, until_saved)
    set_disk_fault(:ok)
    quit(window)
    expect saved_help() == help
  })
}

test "a hint keeps another window's steps and round, and helps the try that they share"
    with scenarios {
  cases: List<(Text, Text, List<Bool>)> = [
    ("1a", "steeped 0", [true]),
    ("1r2", "▲5 ▼0", [true, false]),
    (star, "nobody could do it faster", [false]),
  ]
  (keys, position, help) = each(cases)
  at_home(() => {
    (first, second) = (open(), open())
    press(first, "{keys}n", until_drawn)
    quit(first)
    press(second, "h", until_drawn)
    window = come_back(second)
    expect_to_show(screen(window), ["Round 2 of"])
    press(window, "p", until_drawn)
    expect_to_show(screen(window), [position])
    quit(window)
    expect saved_help() == help
  })
}

test "a hint in a try that another window's steps replaced helps no other" with scenarios {
  at_home(() => {
    (first, second) = (open(), open())
    press(second, "1r", until_drawn)
    press(first, "2", until_drawn)
    quit(first)
    press(second, "h", until_drawn)
    quit(second)
    expect saved_help() == [false]
  })
}

test "a hint and a win that are saved at the same moment lose nothing" with scenarios {
  at_home(() => {
    (first, second) = (open(), open())
    simulate(only: [], () => {
      first.type_text("{star}nh12 a aq")
      second.type_text("hpp1hq")
      expect first.wait_for_exit(1m) == 0 and second.wait_for_exit(1m) == 0
    })

    window = open()
    press(window, "m", until_drawn)
    expect_to_show(screen(window), ["★☆···········"])
    quit(window)
    expect saved_help() == [false]
  })
}

test "help stays through the changes of a window that hasn't seen the hint" with scenarios {
  (hinted, changes, rest, mark) = each(
    ("h", "1", "a a", "☆"),
    ("h2", "1|a", " a", "☆"),
    ("h", "1|a", " a", "☆"),
    ("h", "2r1", "uuu{star}", "☆"),
    ("h", "2|r|1", "uuu{star}", "☆"),
    ("h", "2r1", "a a", "★"),
    ("1rh", "2r|1", "a a", "☆"),
  )
  at_home(() => {
    (first, second) = (open(), open())
    press(first, hinted, until_saved)
    quit(first)
    for keys in changes.split('|') { press(second, keys, until_saved) }
    window = come_back(second)
    if changes == "1|a" {
      expect_to_show(screen(window), ["▲3 ▼0", "▲0 ▼5", "steeped 0"])
    }

    press(window, rest, until_saved)
    expect_to_show(screen(window), ["{mark}············"])
    quit(window)
  })
}

test "a hint is kept though the change after it is saved too late to count" with scenarios {
  at_home(() => {
    (first, second) = (open(), open())
    set_disk_fault(:full)
    press(first, "h2", until_saved)
    set_disk_fault(:ok)
    press(second, "1", until_saved)
    quit(first)
    expect saved_help() == [true]
  })
}

// These tests run the real main on a simulated machine, with a terminal for each window.
import codec
import system
import server/scenarios {
  HostProcess, main_host, move_clock, read_file_bytes, remove_file, set_disk_fault, wait,
  write_file,
}
import ./machine {
  at_home, come_back, copy_of_save, ctrl_z, cut_power, in_six, is_suspended, is_warning, open,
  press, quit, saved_help, screen, star, until_drawn, until_saved, usual_save, wait_for_suspension,
}
import ./main
import ./reading { expect_to_show, squeezed }
import ./save_format

test "coming back finds the round, the marks and every step to undo" with scenarios {
  at_home(() => {
    var window = open()
    press(window, "{star}nnn12 ar2", until_drawn)
    window = come_back(window)
    expect_to_show(screen(window), ["Round 4 of", "Clock 0 min", "▲0 ▼4", "▲7 ▼0", "★············"])
    press(window, "uu", until_drawn)
    expect_to_show(screen(window), ["Clock 4 min", "▲0 ▼4", "▲3 ▼4", "steeped 0"])
    press(window, "uuu", until_drawn)
    expect_to_show(screen(window), ["Clock 0 min", "▲4 ▼0", "▲0 ▼7"])
    press(window, "u", until_drawn)
    expect_to_show(screen(window), ["▲0 ▼4", "▲0 ▼7"])
    quit(window)
  })
}

test "my time is kept, and only a faster win changes it" with scenarios {
  at_home(() => {
    var window = open()
    press(window, in_six, until_drawn)
    expect_to_show(screen(window), ["Best 3 min   Yours 6 min", "•············"])
    before = screen(window)
    window = come_back(window)
    expect screen(window) == before
    press(window, "r{star}", until_drawn)
    expect_to_show(screen(window), ["Yours 3 min", "★············"])
    press(window, "r{in_six}u", until_drawn)
    window = come_back(window)
    expect_to_show(screen(window), ["ready!", "Clock 6 min", "Yours 3 min", "★············"])
    quit(window)
  })
}

test "the game opens with no hint, refusal, help or menu" with scenarios {
  at_home(() => {
    var window = open()
    press(window, "a", until_drawn)
    before = screen(window)
    for key in ["h", " ", "?", "mn"] {
      press(window, key, until_drawn)
      expect screen(window) != before
      window = come_back(window)
      expect screen(window) == before
    }

    quit(window)
  })
}

test "the last keys are saved when the terminal closes or a signal comes" with scenarios {
  ending = each(0..3)
  at_home(() => {
    var window = open()
    press(window, "1a", until_drawn)
    press(window, " a", until_drawn)
    if ending == 0 {
      window.close_input()
    } else {
      window.signal(if ending == 1 { :hup } else { :term })
    }

    expect window.wait_for_exit(1s) is not none
    window = open()
    expect_to_show(screen(window), ["perfect", "★············"])
    quit(window)
  })
}

test "two windows keep the faster time, and the steps from the later change" with scenarios {
  at_home(() => {
    (first, second) = (open(), open())
    press(first, "{star}n12 a a", until_drawn)
    quit(first)
    press(second, "{in_six}n", until_drawn)
    window = come_back(second)
    expect_to_show(screen(window), [
      "Round 2 of",
      "Served in 5 minutes",
      "Yours 5 min",
      "★★···········",
    ])
    press(window, "p", until_drawn)
    expect_to_show(screen(window), ["Served in 6 minutes", "Clock 6 min", "Yours 3 min"])
    quit(window)
  })
}

test "a window whose keys change nothing leaves the save alone" with scenarios {
  at_home(() => {
    (first, second) = (open(), open())
    press(first, "1an", until_drawn)
    quit(first)
    saved = copy_of_save()
    press(second, "ur 3mnm", until_drawn)
    quit(second)
    expect read_file_bytes(usual_save) == saved
  })
}

test "a hint that helps no new try leaves the save alone" with scenarios {
  keys = each("2a ", star, "h1")
  at_home(() => {
    var window = open()
    press(window, keys, until_drawn)
    window = come_back(window)
    remove_file(usual_save)
    press(window, "h", until_drawn)
    quit(window)
    expect read_file_bytes(usual_save) is none
  })
}

test "a try's help is saved within a second, and not as a later try's" with scenarios {
  cases: List<(Text, List<Bool>)> = [
    ("h", [true]),
    ("1h", [true]),
    ("1hr", [true, false]),
    ("1rh", [false, true]),
    ("1rhur", [false, false]),
  ]
  (keys, help) = each(cases)
  at_home(() => {
    press(open(), keys, until_drawn)
    wait(1s)
    cut_power()
    expect saved_help() == help
  })
}

test "a hint keeps another window's steps and round, and helps the try that they share"
    with scenarios {
  cases: List<(Text, Text, List<Bool>)> = [
    ("1a", "steeped 0", [true]),
    ("1r2", "▲5 ▼0", [true, false]),
    (star, "nobody could do it faster", [false]),
  ]
  (keys, position, help) = each(cases)
  at_home(() => {
    (first, second) = (open(), open())
    press(first, "{keys}n", until_drawn)
    quit(first)
    press(second, "h", until_drawn)
    window = come_back(second)
    expect_to_show(screen(window), ["Round 2 of"])
    press(window, "p", until_drawn)
    expect_to_show(screen(window), [position])
    quit(window)
    expect saved_help() == help
  })
}

test "a hint in a try that another window's steps replaced helps no other" with scenarios {
  at_home(() => {
    (first, second) = (open(), open())
    press(second, "1r", until_drawn)
    press(first, "2", until_drawn)
    quit(first)
    press(second, "h", until_drawn)
    quit(second)
    expect saved_help() == [false]
  })
}

test "help that can't be saved is warned of, and is saved once that works" with scenarios {
  at_home(() => {
    window = open()
    press(window, "1", until_drawn)
    wait(1s)
    set_disk_fault(:full)
    press(window, "h", until_drawn)
    expect is_warning(window)
    set_disk_fault(:ok)
    quit(window)
    expect saved_help() == [true]
  })
}

test "coming back changes no star, earned or still to be earned" with scenarios {
  (before, after, mark) = each(
    ("h", star, "☆"),
    ("1hr", "ua a", "☆"),
    ("1rh", "ua a", "★"),
    ("h1r", star, "★"),
    ("h{star}", "", "☆"),
    ("h{star}uuuu", star, "☆"),
    ("h{star}r", "", "☆"),
    ("h{star}r", star, "★"),
    ("{star}rh{star}", "", "★"),
  )
  at_home(() => {
    var window = open()
    press(window, before, until_drawn)
    window = come_back(window)
    press(window, after, until_drawn)
    expect_to_show(screen(window), ["{mark}············"])
    shown = screen(window)
    window = come_back(window)
    expect screen(window) == shown
    quit(window)
  })
}

test "two windows keep the better mark, whichever is saved first" with scenarios {
  (better, worse, mark) = each((star, "h{star}", "★"), ("h{star}", in_six, "☆"))
  (early, late) = each((better, worse), (worse, better))
  at_home(() => {
    (first, second) = (open(), open())
    press(first, early, until_drawn)
    quit(first)
    press(second, late, until_drawn)
    window = come_back(second)
    expect_to_show(screen(window), ["{mark}············", "Yours 3 min"])
    quit(window)
  })
}

test "a hint that comes while a save is being written is saved too" with scenarios {
  at_home(() => {
    var window = open()
    press(window, "1", until_drawn)
    wait(1s)
    set_disk_fault(:stalled("/home"))
    press(window, "a", until_drawn)
    press(window, "h", until_drawn)
    set_disk_fault(:ok)
    wait(1s)
    window.signal(:kill)
    window = open()
    press(window, " a", until_drawn)
    expect_to_show(screen(window), ["☆············"])
    quit(window)
  })
}

test "a hint and a win that are saved at the same moment lose nothing" with scenarios {
  at_home(() => {
    (first, second) = (open(), open())
    simulate(only: [], () => {
      first.type_text("{star}nh12 a aq")
      second.type_text("hpp1hq")
      expect first.wait_for_exit(1m) == 0 and second.wait_for_exit(1m) == 0
    })

    window = open()
    press(window, "m", until_drawn)
    expect_to_show(screen(window), ["★☆···········"])
    quit(window)
    expect saved_help() == [false]
  })
}

fn expect_refusal(arguments: Str, path: Str, why: Str) {
  window = open(arguments)
  expect window.wait_for_exit(1s) == 1
  expect window.terminal_output().trim()
    == "tea: can't use the save {path}: {why}. Moving it away starts a new game."
}

test "a bad save is refused and left as it is" with scenarios {
  at_home(() => {
    window = open()
    press(window, star, until_drawn)
    quit(window)
    saved = copy_of_save()
    cases: List<(Text, Text, List<u8>, Text)> = [
      ("", usual_save, saved[..saved.size - 1], "it's cut short or damaged"),
      ("", usual_save, [], "it's empty"),
      ("--save list", "list", "milk\neggs\n".bytes, "it isn't a save of this game"),
    ]

    for (arguments, path, contents, why) in cases {
      write_file(path, contents)
      expect_refusal(arguments, path, why)
      expect read_file_bytes(path) == contents
    }

    expect_refusal("--save /home", "/home", "it isn't a save of this game")
    main_host().edit_disk((edit disk) => disk.denied = ["list"])
    expect_refusal("--save list", "list", "it can't be read (access is denied)")
  })
}

test "--save with a new name starts a new game, and leaves the usual save alone" with scenarios {
  at_home(() => {
    var window = open()
    press(window, star, until_drawn)
    window = come_back(window, "--save other")
    saved = copy_of_save()
    expect_to_show(screen(window), ["·············"])
    press(window, "n", until_drawn)
    window = come_back(window, "--save other")
    expect_to_show(screen(window), ["Round 2 of"])
    quit(window)
    expect read_file_bytes(usual_save) == saved
  })
}

test "the save is under XDG_STATE_HOME, unless that's empty" with scenarios {
  (state, path) = each(("/state/new", "/state/new/tea-by-sandglass/progress"), ("", usual_save))
  scenarios.run(
    main.main,
    autostart: false,
    settings: ["HOME=/home/me", "XDG_STATE_HOME={state}"],
    () => {
      window = open()
      press(window, "n", until_drawn)
      quit(window)
      expect read_file_bytes(path) is not none
    },
  )
}

test "Ctrl-C saves while the sand falls, and a kill loses nothing that's a second old"
    with scenarios {
  loses_power = each(false, true)
  at_home(() => {
    var window = open()
    press(window, "2a", until_drawn)
    press(window, " ", until_drawn)
    expect_to_show(screen(window), ["The sand falls"])
    window.type_text("\x03")
    expect window.wait_for_exit(1s) == 130
    window = open()
    expect_to_show(screen(window), ["Clock 5 min", "bitter at 5", "The green tea is bitter"])
    press(window, "1", until_drawn)
    window.type_text("uu")
    wait(1s)
    if loses_power { cut_power() } else { window.signal(:kill) }
    window = open()
    expect_to_show(screen(window), ["Clock 0 min", "steeped 0"])
    quit(window)
  })
}

test "play goes on while saving fails, and everything is saved once it works" with scenarios {
  keys = each("n", "")
  at_home(() => {
    var window = open("--save tea")
    set_disk_fault(:full)
    press(window, star, until_drawn)
    expect is_warning(window)
    wait(1s)
    set_disk_fault(:ok)
    press(window, keys, until_drawn)
    expect is_warning(window) == keys.is_empty()
    window = come_back(window, "--save tea")
    expect_to_show(screen(window), ["Round {1 + keys.size} of", "★············"])
    quit(window)
  })
}

fn expect_unsaved_at_quit(window: HostProcess, why: Str) {
  window.type_text("q")
  expect window.wait_for_exit(30s) == 1
  expect window.terminal_output().trim().ends_with("tea: progress wasn't saved: {why}")
}

test "q says why progress is still unsaved, and exits with 1" with scenarios {
  at_home(() => {
    window = open("--save tea")
    set_disk_fault(:full)
    press(window, star, until_drawn)
    expect_unsaved_at_quit(window, "tea: {system.FsError.full}")
  })
}

test "with nowhere to save, the game warns from the start" with scenarios {
  scenarios.run(main.main, autostart: false, () => {
    var window = open()
    expect is_warning(window)
    window = come_back(window)
    press(window, "{star}m", until_drawn)
    expect is_warning(window)
    expect_unsaved_at_quit(window, "there's nowhere to save it, so set HOME or use --save FILE")
  })
}

test "a save that goes bad during play is left alone until it's moved away" with scenarios {
  is_moved = each(false, true)
  at_home(() => {
    var window = open()
    press(window, star, until_drawn)
    wait(1s)
    write_file(usual_save, "milk")
    press(window, "n1", until_drawn)
    wait(1s)
    expect is_warning(window)
    if is_moved {
      remove_file(usual_save)
      window = come_back(window)
      expect_to_show(screen(window), ["Round 2 of", "▲3 ▼0", "★············"])
      quit(window)
    } else {
      expect_unsaved_at_quit(
        window,
        "can't use the save {usual_save}: it isn't a save of this game. Moving it away starts a new game.",
      )
      expect read_file_bytes(usual_save) == "milk".bytes
    }
  })
}

test "keys work while the disk hangs, and those pressed during a save are saved too"
    with scenarios {
  delay = each(2s, 15s)
  at_home(() => {
    var window = open()
    press(window, "1", until_drawn)
    wait(1s)
    set_disk_fault(:stalled("/home"))
    press(window, "a", until_drawn)
    press(window, " a", until_drawn)
    expect_to_show(screen(window), ["perfect"])
    wait(delay)
    expect is_warning(window) == (delay > 10s)
    set_disk_fault(:ok)
    wait(1s)
    expect not is_warning(window)
    window.signal(:kill)
    window = open()
    expect_to_show(screen(window), ["perfect"])
    quit(window)
  })
}

test "a change that's saved late doesn't replace a later one, but its time counts" with scenarios {
  at_home(() => {
    (first, second) = (open(), open())
    set_disk_fault(:full)
    press(first, "{star}n", until_drawn)
    wait(1s)
    set_disk_fault(:ok)
    press(second, "2", until_drawn)
    quit(second)
    window = come_back(first)
    expect_to_show(screen(window), ["Round 1 of", "▲5 ▼0", "waiting", "Yours 3 min"])
    quit(window)
  })
}

test "setting the date back loses nothing" with scenarios {
  by = each(50ms, 24h)
  at_home(() => {
    var window = open()
    press(window, "1", until_drawn)
    move_clock(0s - by)
    press(window, "2n", until_drawn)
    wait(1s)
    window = come_back(window)
    press(window, "p", until_drawn)
    expect_to_show(screen(window), ["Round 1 of", "▲3 ▼0", "▲5 ▼0"])
    quit(window)
  })
}

test "two windows that save at the same moment lose nothing" with scenarios {
  at_home(() => {
    (first, second) = (open(), open())
    simulate(only: [], () => {
      first.type_text("{star}nn1q")
      second.type_text("{in_six}n12 a aq")
      expect first.wait_for_exit(1m) == 0 and second.wait_for_exit(1m) == 0
    })

    window = open()
    press(window, "m", until_drawn)
    rows = screen(window).lines()[2..5].map(line => squeezed(line))
    expect rows == ["★ 1 First cup 3 min", "★ 2 Mind the gap 5 min", "· 3 Three guests under way"]
    quit(window)
  })
}

test "no kill, power cut or disk fault takes a saved star away, with two windows open"
    with scenarios {
  set_time_limit(120s)
  at_home(() => {
    (first, second) = (open(), open())
    press(first, star, until_drawn)
    wait(1s)
    simulate(() => {
      first.type_text("r{in_six}q")
      second.type_text("{in_six}q")
      _ = (first.wait_for_exit(1m), second.wait_for_exit(1m))
    })

    cut_power()
    window = open()
    expect_to_show(screen(window), ["Yours 3 min", "★············"])

    // A window that was killed or couldn't save may have lost its last keys.
    if first.exit_code() == 0 and second.exit_code() == 0 {
      expect_to_show(screen(window), ["Served in 6 minutes"])
    }

    quit(window)
  })
}

test "a hint in a save that's written anew doesn't wipe a round" with scenarios {
  set_back_by = each(0s, 1h)
  at_home(() => {
    (first, second) = (open(), open())
    press(first, "1a n", until_saved)
    remove_file(usual_save)
    move_clock(0s - set_back_by)
    press(second, "h", until_saved)
    press(first, "1", until_saved)
    quit(second)
    window = come_back(first)
    expect_to_show(screen(window), ["Round 2 of", "▲3 ▼0"])
    press(window, "p", until_saved)
    expect_to_show(screen(window), ["Clock 3 min", "ready!"])
    press(window, "uu", until_saved)
    expect_to_show(screen(window), ["Clock 0 min", "▲3 ▼0", "waiting"])
    press(window, "u", until_saved)
    expect_to_show(screen(window), ["Clock 0 min", "▲0 ▼3", "waiting"])
    quit(window)
  })
}

test "a save that's written anew with older steps gets the later ones back" with scenarios {
  at_home(() => {
    first = open()
    press(first, "1", until_saved)
    second = open()
    press(first, "ha n", until_saved)
    remove_file(usual_save)
    press(second, "nn1", until_saved)
    quit(second)
    press(first, "1", until_saved)
    window = come_back(first)
    expect_to_show(screen(window), ["Round 2 of"])
    press(window, "m", until_saved)
    expect screen(window).lines()[4].contains("under way")
    press(window, "mp", until_saved)
    expect_to_show(screen(window), ["ready!"])
    press(window, "a", until_saved)
    expect_to_show(screen(window), ["☆············"])
    quit(window)
  })
}

test "an older copy that's put back during play costs no step or help" with scenarios {
  at_home(() => {
    var window = open()
    press(window, "1", until_saved)
    older = copy_of_save()
    press(window, "han", until_saved)
    write_file(usual_save, older)
    press(window, "2", until_saved)
    window = come_back(window)
    press(window, "p", until_saved)
    expect_to_show(screen(window), ["steeped 0"])
    press(window, " a", until_saved)
    expect_to_show(screen(window), ["☆············"])
    quit(window)
  })
}

test "steps from before the date was set back don't return once it has caught up" with scenarios {
  is_moved = each(false, true)
  at_home(() => {
    var first = open()
    press(first, "1", until_saved)
    move_clock(0s - 1h)
    first = come_back(first)
    second = open()
    press(first, "a", until_saved)
    move_clock(2h)
    if is_moved { remove_file(usual_save) }
    press(second, "np", until_saved)
    quit(second)
    if is_moved { press(first, "np", until_saved) }
    window = come_back(first)
    expect_to_show(screen(window), ["steeped 0"])
    quit(window)
  })
}

test "help stays through the changes of a window that hasn't seen the hint" with scenarios {
  (hinted, changes, rest, mark) = each(
    ("h", "1", "a a", "☆"),
    ("h2", "1|a", " a", "☆"),
    ("h", "1|a", " a", "☆"),
    ("h", "2r1", "uuu{star}", "☆"),
    ("h", "2|r|1", "uuu{star}", "☆"),
    ("h", "2r1", "a a", "★"),
    ("1rh", "2r|1", "a a", "☆"),
  )
  at_home(() => {
    (first, second) = (open(), open())
    press(first, hinted, until_saved)
    quit(first)
    for keys in changes.split('|') { press(second, keys, until_saved) }
    window = come_back(second)
    if changes == "1|a" {
      expect_to_show(screen(window), ["▲3 ▼0", "▲0 ▼5", "steeped 0"])
    }

    press(window, rest, until_saved)
    expect_to_show(screen(window), ["{mark}············"])
    quit(window)
  })
}

test "help that went to another file is added to the later steps" with scenarios {
  is_copy_put_back = each(false, true)
  at_home(() => {
    first = open()
    press(first, "1", until_saved)
    (second, older) = (open(), copy_of_save())
    press(first, "h", until_saved)
    if is_copy_put_back { write_file(usual_save, older) } else { remove_file(usual_save) }
    press(second, "a", until_saved)
    press(first, "n", until_saved)
    expect saved_help() == [true]
  })
}

test "a hint is kept though the change after it is saved too late to count" with scenarios {
  at_home(() => {
    (first, second) = (open(), open())
    set_disk_fault(:full)
    press(first, "h2", until_saved)
    set_disk_fault(:ok)
    press(second, "1", until_saved)
    quit(first)
    expect saved_help() == [true]
  })
}

test "undoing a restart still ends its try's help" with scenarios {
  keys = each("1|r|h|u|r", "1|r|h|ur", "1|r|h|q|ur", "1|r|hur")
  at_home(() => {
    var window = open()
    for some_keys in keys.split('|') {
      if some_keys == "q" {
        window = come_back(window)
      } else {
        press(window, some_keys, until_saved)
      }
    }

    window = come_back(window)
    press(window, star, until_saved)
    expect_to_show(screen(window), ["★············"])
    quit(window)
  })
}

test "help that's undone while its save hangs or fails goes to no new try" with scenarios {
  is_hung = each(false, true)
  (keys, help) = each(("ur", [false, false]), ("urh", [false, true]))
  at_home(() => {
    window = open()
    press(window, "1r", until_saved)
    set_disk_fault(if is_hung { :stalled("/home") } else { :full })
    press(window, "h", until_saved)
    press(window, keys, until_saved)
    set_disk_fault(:ok)
    quit(window)
    expect saved_help() == help
  })
}

test "neither an idle window nor an older copy brings back the help of a try that was undone"
    with scenarios {
  is_copy_put_back = each(false, true)
  at_home(() => {
    first = open()
    press(first, "1rh", until_saved)
    (second, older) = (open(), copy_of_save())
    press(first, "ur", until_saved)
    if is_copy_put_back { write_file(usual_save, older) }
    press(if is_copy_put_back { first } else { second }, "n", until_saved)
    expect saved_help() == [false, false]
  })
}

test "steps don't lose to those that they replaced, though those had replaced a third's"
    with scenarios {
  at_home(() => {
    (first, second) = (open(), open())
    press(first, "2", until_saved)
    remove_file(usual_save)
    press(second, "1", until_saved)
    press(first, "np", until_saved)
    remove_file(usual_save)
    move_clock(0s - 1h)
    press(second, "a", until_saved)
    move_clock(each(2h, 0s - 1h))
    press(first, "np", until_saved)
    expect_to_show(screen(come_back(first)), ["steeped 0"])
  })
}

test "a win just before Ctrl-Z is saved" with scenarios {
  is_killed = each(false, true)
  at_home(() => {
    first = open()
    press(first, "1a ", until_drawn)
    first.type_text("a{ctrl_z}")
    wait_for_suspension(first, 1s)
    wait(2s)
    expect_to_show(screen(open()), ["★············", "Yours 3 min"])
    if is_killed {
      first.signal(:kill)
      expect_to_show(screen(open()), ["★············", "Yours 3 min"])
    } else {
      first.signal(:cont)
      wait(1s)
      expect_to_show(screen(first), ["perfect"])
      press(first, "u", until_saved)
      expect_to_show(screen(first), ["ready!"])
    }
  })
}

test "Ctrl-Z suspends the game though saving fails or hangs, and it then warns" with scenarios {
  (is_hung, delay) = each((false, 0s), (true, 0s), (true, 4s))
  at_home(() => {
    window = open()
    press(window, "1", until_saved)
    set_disk_fault(if is_hung { :stalled("/home") } else { :full })
    press(window, "a", until_drawn)
    wait(delay)
    window.type_text(" a{ctrl_z}")
    if is_hung {
      wait(9900ms - delay)
      expect not is_suspended(window)
    }

    wait_for_suspension(window, 100ms)
    window.signal(:cont)
    wait(1s)
    expect is_warning(window)
    set_disk_fault(:ok)
    expect_to_show(screen(come_back(window)), ["★············"])
  })
}

test "Ctrl-Z waits for a slow save, and then for the keys that came during it" with scenarios {
  at_home(() => {
    window = open()
    press(window, "1", until_saved)
    set_disk_fault(:stalled("/home"))
    press(window, "a", until_saved)
    press(window, " a{ctrl_z}", until_saved)
    expect not is_suspended(window)
    set_disk_fault(:ok)
    wait_for_suspension(window, 100ms)
    expect_to_show(screen(open()), ["★············"])
  })
}

test "a signal ends a game whose Ctrl-Z is waiting for a save" with scenarios {
  at_home(() => {
    window = open()
    press(window, "1", until_saved)
    set_disk_fault(:stalled("/home"))
    press(window, "a a{ctrl_z}", until_saved)
    window.signal(:term)
    wait(1s)
    set_disk_fault(:ok)
    expect window.wait_for_exit(1s) is not none
    expect_to_show(screen(open()), ["★············"])
  })
}

test "Ctrl-Z doesn't wait if there's nothing to save, or nowhere" with scenarios {
  (home, keys) = each(("HOME=/home/me", ""), ("HOME=", star))
  scenarios.run(main.main, autostart: false, settings: [home], () => {
    window = open()
    window.type_text("{keys}{ctrl_z}")
    wait_for_suspension(window, 20ms)
    expect read_file_bytes(usual_save) is none
  })
}

test "a hint doesn't choose the opening round after the date is set back" with scenarios {
  time_before_hint = each(0s, 2h)
  at_home(() => {
    earlier = open()
    press(earlier, "1", until_saved)
    quit(earlier)
    move_clock(0s - 1h)
    (first, second) = (open(), open())
    press(first, "nn1", until_saved)
    quit(first)
    move_clock(time_before_hint)
    press(second, "h", until_saved)
    window = come_back(second)
    expect_to_show(screen(window), ["Round 3 of", "▲4 ▼0"])
    press(window, "ppa a", until_saved)
    expect_to_show(screen(window), ["☆············"])
    quit(window)
  })
}

test "a hint that comes during a save doesn't save that round's visit again" with scenarios {
  at_home(() => {
    earlier = open()
    press(earlier, "1", until_saved)
    quit(earlier)
    move_clock(0s - 1h)
    (first, second) = (open(), open())
    set_disk_fault(:stalled("/home"))
    press(first, "n", until_drawn)
    press(first, "h", until_drawn)
    set_disk_fault(:ok)
    wait(50ms)
    press(second, "nn", until_saved)
    quit(first)
    expect_to_show(screen(come_back(second)), ["Round 3 of"])
  })
}

test "a hint that retries a failed save doesn't make it the latest, after the date is set back"
    with scenarios {
  at_home(() => {
    earlier = open()
    press(earlier, "1", until_saved)
    quit(earlier)
    move_clock(0s - 1h)
    (first, second) = (open(), open())
    set_disk_fault(:full)
    press(first, "2n", until_saved)
    set_disk_fault(:ok)
    press(second, "ann", until_saved)
    press(first, "h", until_saved)
    quit(first)
    window = come_back(second)
    expect_to_show(screen(window), ["Round 3 of"])
    press(window, "pp", until_saved)
    expect_to_show(screen(window), ["▲0 ▼5", "steeped 0"])
  })
}

test "help doesn't lapse for steps that the same save replaces" with scenarios {
  (before_hint, without_try, with_try, rest) =
    each(("1r", "2", "r", star), ("1", in_six, "u", "uuuuu{star}"))
  at_home(() => {
    (first, second) = (open(), open())
    press(first, before_hint, until_saved)
    press(second, without_try, until_saved)
    remove_file(usual_save)
    press(first, "h", until_saved)
    quit(first)
    press(second, with_try, until_saved)
    window = come_back(second)
    press(window, rest, until_saved)
    expect_to_show(screen(window), ["☆············"])
  })
}

// The game wrote this before its saving code was tidied, after "h1a a", "n12 a a" and "n1rh2".
const save_with_lineages = [
  "5465612062792053616e64676c6173732070726f67726573730a824c0aabed83ee00ad4230ad82ba392cf5621f4a",
  "6116ecb66ca53e111f4a6116ecb66ca53e1eb836ddd572640602660084c831767cd88363ec1eae59bed572640682",
  "ba392cf5621f4a6116ecb66ca53e04e085d90484308b9bd8c6d1f30164c1b1a600c151ba00c08ec5c10b0f004101",
  "0364c123b7c1b1a600c123b7c151ba00c123b7c08ec5c123b7c10b0f0082ba392cf5621f4a6116ecb66ca53e051f",
  "4a6116ecb66ca53e0184c831767cd88363ec1e86b1cdd572640682ba392cf560e085d90484308b9bd8c6d1f30066",
  "c1b1a600c1b1a601c08ec5c151ba00c08ec5c10b0f0041000566c123b7c1b1a600c123b7c1b1a601c123b7c08ec5",
  "c123b7c151ba00c123b7c08ec5c123b7c10b0f0082ba392cf5621f4a6116ecb66ca53e0c1f4a6116ecb66ca53e02",
  "84c831767cd88363ec1eb836ddd572640682ba392cf5621f4a6116ecb66ca53e10e085d90484308b9bd8c6d1f300",
  "60420001e063c123b7c1b1a600c070efc123b7c1b1a60182ba392cf5621f4a6116ecb66ca53e111f4a6116ecb66c",
  "a53e9a819617",
]

test "a save from before the tidying is written back byte for byte" {
  contents = codec.from_hex(save_with_lineages.join("")) else panic("it's hex")
  expect save_format.encode(save_format.decode(contents)) == contents
}

test "a save from before the tidying opens with its marks, its steps and each try's help"
    with scenarios {
  finish = "b2c a1b a c"
  at_home(() => {
    write_file(usual_save, codec.from_hex(save_with_lineages.join("")) else panic("it's hex"))
    window = open()
    expect_to_show(screen(window), ["Round 3 of", "☆★···········"])
    expect glasses(window) == "▲0 ▼4 ▲7 ▼0"
    press(window, "u1{finish}", until_saved)
    expect_to_show(screen(window), ["☆★☆··········"])
    press(window, "u".repeat(13), until_saved)
    expect glasses(window) == "▲4 ▼0 ▲0 ▼7"
    press(window, finish, until_saved)
    expect_to_show(screen(window), ["☆★★··········"])
    quit(window)
  })
}

// Returns the sand in the two glasses, from left to right.
fn glasses(window: HostProcess) -> Text {
  shown = screen(window)
  captions = shown.lines().first_where(line => line.contains("▲")) else panic("there's no sand")
  captions.words().list()[..4].join(" ")
}

test "a missing folder for --save isn't made, and saving works once it's there" with scenarios {
  at_home(() => {
    var window = open("--save missing/tea")
    wait(1s)
    expect not is_warning(window)
    press(window, star, until_saved)
    expect is_warning(window)
    expect not main_host().edit_disk((edit disk) => disk.is_folder("missing"))
    main_host().edit_disk((edit disk) => disk.folders["missing"] = true)
    press(window, "n", until_saved)
    expect not is_warning(window)
    window = come_back(window, "--save missing/tea")
    expect_to_show(screen(window), ["Round 2 of", "★············"])
    quit(window)
  })
}

test "Ctrl-C says why progress is still unsaved, and exits with 130" with scenarios {
  at_home(() => {
    window = open("--save missing/tea")
    press(window, "1", until_saved)
    window.type_text("\x03")
    expect window.wait_for_exit(1s) == 130
    expect window.terminal_output()
      .trim()
      .ends_with("tea: progress wasn't saved: missing/tea: {system.FsError.missing}")
  })
}

test "closing the menu keeps a hint and goes nowhere, but Enter goes to the round on the table"
    with scenarios {
  at_home(() => {
    (first, second) = (open(), open())
    press(first, "nn", until_saved)
    quit(first)
    press(second, "hmm", until_saved)
    expect_to_show(screen(second), ["Hint: press"])
    third = open()
    expect_to_show(screen(third), ["Round 3 of"])
    press(second, "m\r", until_saved)
    expect not screen(second).contains("Hint")
    quit(third)
    window = come_back(second)
    expect_to_show(screen(window), ["Round 1 of"])
    press(window, star, until_saved)
    expect_to_show(screen(window), ["☆············"])
    quit(window)
  })
}

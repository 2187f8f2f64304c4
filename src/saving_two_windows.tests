// Two windows that share a save which stays where it is.
import server/scenarios { read_file_bytes, set_disk_fault, wait }
import ./machine {
  at_home, come_back, copy_of_save, cut_power, in_six, open, press, quit, screen, star, until_drawn,
  until_saved, usual_save,
}
import ./reading { expect_to_show, squeezed }

test "two windows keep the faster time, and the steps from the later change" with scenarios {
  at_home(() => {
    (first, second) = (open(), open())
    press(first, "{star}n12 a a", until_drawn)
    quit(first)
    press(second, "{in_six}n", until_drawn)
    window = come_back(second)
    expect_to_show(screen(window), [
      "Round 2 of",
      "Served in 5 minutes",
      "Yours 5 min",
      "★★···········",
    ])
    press(window, "p", until_drawn)
    expect_to_show(screen(window), ["Served in 6 minutes", "Clock 6 min", "Yours 3 min"])
    quit(window)
  })
}

test "two windows keep the better mark, whichever is saved first" with scenarios {
  (better, worse, mark) = each((star, "h{star}", "★"), ("h{star}", in_six, "☆"))
  (early, late) = each((better, worse), (worse, better))
  at_home(() => {
    (first, second) = (open(), open())
    press(first, early, until_drawn)
    quit(first)
    press(second, late, until_drawn)
    window = come_back(second)
    expect_to_show(screen(window), ["{mark}············", "Yours 3 min"])
    quit(window)
  })
}

test "a window whose keys change nothing leaves the save alone" with scenarios {
  at_home(() => {
    (first, second) = (open(), open())
    press(first, "1an", until_drawn)
    quit(first)
    saved = copy_of_save()
    press(second, "ur 3mnm", until_drawn)
    quit(second)
    expect read_file_bytes(usual_save) == saved
  })
}

test "closing the menu keeps a hint and goes nowhere, but Enter goes to the round on the table"
    with scenarios {
  at_home(() => {
    (first, second) = (open(), open())
    press(first, "nn", until_saved)
    quit(first)
    press(second, "hmm", until_saved)
    expect_to_show(screen(second), ["Hint: press"])
    third = open()
    expect_to_show(screen(third), ["Round 3 of"])
    press(second, "m\r", until_saved)
    expect not screen(second).contains("Hint")
    quit(third)
    window = come_back(second)
    expect_to_show(screen(window), ["Round 1 of"])
    press(window, star, until_saved)
    expect_to_show(screen(window), ["☆············"])
    quit(window)
  })
}

test "a change that's saved late doesn't replace a later one, but its time counts" with scenarios {
  at_home(() => {
    (first, second) = (open(), open())
    set_disk_fault(:full)
    press(first, "{star}n", until_drawn)
    wait(1s)
    set_disk_fault(:ok)
    press(second, "2", until_drawn)
    quit(second)
    window = come_back(first)
    expect_to_show(screen(window), ["Round 1 of", "▲5 ▼0", "waiting", "Yours 3 min"])
    quit(window)
  })
}

test "two windows that save at the same moment lose nothing" with scenarios {
  at_home(() => {
    (first, second) = (open(), open())
    simulate(only: [], () => {
      first.type_text("{star}nn1q")
      second.type_text("{in_six}n12 a aq")
      expect first.wait_for_exit(1m) == 0 and second.wait_for_exit(1m) == 0
    })

    window = open()
    press(window, "m", until_drawn)
    rows = screen(window).lines()[2..5].map(line => squeezed(line))
    expect rows == ["★ 1 First cup 3 min", "★ 2 Mind the gap 5 min", "· 3 Three guests under way"]
    quit(window)
  })
}

test "no kill, power cut or disk fault takes a saved star away, with two windows open"
    with scenarios {
  set_time_limit(120s)
  at_home(() => {
    (first, second) = (open(), open())
    press(first, star, until_drawn)
    wait(1s)
    simulate(() => {
      first.type_text("r{in_six}q")
      second.type_text("{in_six}q")
      _ = (first.wait_for_exit(1m), second.wait_for_exit(1m))
    })

    cut_power()
    window = open()
    expect_to_show(screen(window), ["Yours 3 min", "★············"])

    // A window that was killed or couldn't save may have lost its last keys.
    if first.exit_code() == 0 and second.exit_code() == 0 {
      expect_to_show(screen(window), ["Served in 6 minutes"])
    }

    quit(window)
  })
}

// Saving before Ctrl-Z suspends the game.
import server/scenarios { read_file_bytes, set_disk_fault, wait }
import ./machine {
  at_home, come_back, ctrl_z, is_suspended, is_warning, open, press, screen, star, until_drawn,
  until_saved, usual_save, wait_for_suspension,
}
import ./main
import ./reading { expect_to_show }

test "a win just before Ctrl-Z is saved" with scenarios {
  is_killed = each(false, true)
  at_home(() => {
    first = open()
    press(first, "1a ", until_drawn)
    first.type_text("a{ctrl_z}")
    wait_for_suspension(first, 1s)
    wait(2s)
    expect_to_show(screen(open()), ["★············", "Yours 3 min"])
    if is_killed {
      first.signal(:kill)
      expect_to_show(screen(open()), ["★············", "Yours 3 min"])
    } else {
      first.signal(:cont)
      wait(1s)
      expect_to_show(screen(first), ["perfect"])
      press(first, "u", until_saved)
      expect_to_show(screen(first), ["ready!"])
    }
  })
}

test "Ctrl-Z suspends the game though saving fails or hangs, and it then warns" with scenarios {
  (is_hung, delay) = each((false, 0s), (true, 0s), (true, 4s))
  at_home(() => {
    window = open()
    press(window, "1", until_saved)
    set_disk_fault(if is_hung { :stalled("/home") } else { :full })
    press(window, "a", until_drawn)
    wait(delay)
    window.type_text(" a{ctrl_z}")
    if is_hung {
      wait(9900ms - delay)
      expect not is_suspended(window)
    }

    wait_for_suspension(window, 100ms)
    window.signal(:cont)
    wait(1s)
    expect is_warning(window)
    set_disk_fault(:ok)
    expect_to_show(screen(come_back(window)), ["★············"])
  })
}

test "Ctrl-Z waits for a slow save, and then for the keys that came during it" with scenarios {
  at_home(() => {
    window = open()
    press(window, "1", until_saved)
    set_disk_fault(:stalled("/home"))
    press(window, "a", until_saved)
    press(window, " a{ctrl_z}", until_saved)
    expect not is_suspended(window)
    set_disk_fault(:ok)
    wait_for_suspension(window, 100ms)
    expect_to_show(screen(open()), ["★············"])
  })
}

test "a signal ends a game whose Ctrl-Z is waiting for a save" with scenarios {
  at_home(() => {
    window = open()
    press(window, "1", until_saved)
    set_disk_fault(:stalled("/home"))
    press(window, "a a{ctrl_z}", until_saved)
    window.signal(:term)
    wait(1s)
    set_disk_fault(:ok)
    expect window.wait_for_exit(1s) is not none
    expect_to_show(screen(open()), ["★············"])
  })
}

test "Ctrl-Z doesn't wait if there's nothing to save, or nowhere" with scenarios {
  (home, keys) = each(("HOME=/home/me", ""), ("HOME=", star))
  scenarios.run(main.main, autostart: false, settings: [home], () => {
    window = open()
    window.type_text("{keys}{ctrl_z}")
    wait_for_suspension(window, 20ms)
    expect read_file_bytes(usual_save) is none
  })
}

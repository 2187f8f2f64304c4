// Saves that are refused, and disks that are full, hung or missing a folder.
import system
import server/scenarios {
  HostProcess, main_host, read_file_bytes, remove_file, set_disk_fault, wait, write_file,
}
import ./machine {
  at_home, come_back, copy_of_save, is_warning, open, press, quit, screen, star, until_drawn,
  until_saved, usual_save,
}
import ./main
import ./reading { expect_to_show }

fn expect_refusal(arguments: Str, path: Str, why: Str) {
  window = open(arguments)
  expect window.wait_for_exit(1s) == 1
  expect window.terminal_output().trim()
    == "tea: can't use the save {path}: {why}. Moving it away starts a new game."
}

fn expect_unsaved_at_quit(window: HostProcess, why: Str) {
  window.type_text("q")
  expect window.wait_for_exit(30s) == 1
  expect window.terminal_output().trim().ends_with("tea: progress wasn't saved: {why}")
}

test "a bad save is refused and left as it is" with scenarios {
  at_home(() => {
    window = open()
    press(window, star, until_drawn)
    quit(window)
    saved = copy_of_save()
    cases: List<(Text, Text, List<u8>, Text)> = [
      ("", usual_save, saved[..saved.size - 1], "it's cut short or damaged"),
      ("", usual_save, [], "it's empty"),
      ("--save list", "list", "milk\neggs\n".bytes, "it isn't a save of this game"),
    ]

    for (arguments, path, contents, why) in cases {
      write_file(path, contents)
      expect_refusal(arguments, path, why)
      expect read_file_bytes(path) == contents
    }

    expect_refusal("--save /home", "/home", "it isn't a save of this game")
    main_host().edit_disk((edit disk) => disk.denied = ["list"])
    expect_refusal("--save list", "list", "it can't be read (access is denied)")
  })
}

test "a save that goes bad during play is left alone until it's moved away" with scenarios {
  is_moved = each(false, true)
  at_home(() => {
    var window = open()
    press(window, star, until_drawn)
    wait(1s)
    write_file(usual_save, "milk")
    press(window, "n1", until_drawn)
    wait(1s)
    expect is_warning(window)
    if is_moved {
      remove_file(usual_save)
      window = come_back(window)
      expect_to_show(screen(window), ["Round 2 of", "▲3 ▼0", "★············"])
      quit(window)
    } else {
      expect_unsaved_at_quit(
        window,
        "can't use the save {usual_save}: it isn't a save of this game. Moving it away starts a new game.",
      )
      expect read_file_bytes(usual_save) == "milk".bytes
    }
  })
}

test "play goes on while saving fails, and everything is saved once it works" with scenarios {
  keys = each("n", "")
  at_home(() => {
    var window = open("--save tea")
    set_disk_fault(:full)
    press(window, star, until_drawn)
    expect is_warning(window)
    wait(1s)
    set_disk_fault(:ok)
    press(window, keys, until_drawn)
    expect is_warning(window) == keys.is_empty()
    window = come_back(window, "--save tea")
    expect_to_show(screen(window), ["Round {1 + keys.size} of", "★············"])
    quit(window)
  })
}

test "a missing folder for --save isn't made, and saving works once it's there" with scenarios {
  at_home(() => {
    var window = open("--save missing/tea")
    wait(1s)
    expect not is_warning(window)
    press(window, star, until_saved)
    expect is_warning(window)
    expect not main_host().edit_disk((edit disk) => disk.is_folder("missing"))
    main_host().edit_disk((edit disk) => disk.folders["missing"] = true)
    press(window, "n", until_saved)
    expect not is_warning(window)
    window = come_back(window, "--save missing/tea")
    expect_to_show(screen(window), ["Round 2 of", "★············"])
    quit(window)
  })
}

test "keys work while the disk hangs, and those pressed during a save are saved too"
    with scenarios {
  delay = each(2s, 15s)
  at_home(() => {
    var window = open()
    press(window, "1", until_drawn)
    wait(1s)
    set_disk_fault(:stalled("/home"))
    press(window, "a", until_drawn)
    press(window, " a", until_drawn)
    expect_to_show(screen(window), ["perfect"])
    wait(delay)
    expect is_warning(window) == (delay > 10s)
    set_disk_fault(:ok)
    wait(1s)
    expect not is_warning(window)
    window.signal(:kill)
    window = open()
    expect_to_show(screen(window), ["perfect"])
    quit(window)
  })
}

test "q says why progress is still unsaved, and exits with 1" with scenarios {
  at_home(() => {
    window = open("--save tea")
    set_disk_fault(:full)
    press(window, star, until_drawn)
    expect_unsaved_at_quit(window, "tea: {system.FsError.full}")
  })
}

test "Ctrl-C says why progress is still unsaved, and exits with 130" with scenarios {
  at_home(() => {
    window = open("--save missing/tea")
    press(window, "1", until_saved)
    window.type_text("\x03")
    expect window.wait_for_exit(1s) == 130
    expect window.terminal_output()
      .trim()
      .ends_with("tea: progress wasn't saved: missing/tea: {system.FsError.missing}")
  })
}

test "with nowhere to save, the game warns from the start" with scenarios {
  scenarios.run(main.main, autostart: false, () => {
    var window = open()
    expect is_warning(window)
    window = come_back(window)
    press(window, "{star}m", until_drawn)
    expect is_warning(window)
    expect_unsaved_at_quit(window, "there's nowhere to save it, so set HOME or use --save FILE")
  })
}

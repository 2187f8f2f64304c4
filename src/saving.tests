// What one window saves, where it goes, and what the game finds on coming back.
import codec
import server/scenarios { HostProcess, read_file_bytes, wait, write_file }
import ./machine {
  at_home, come_back, copy_of_save, cut_power, in_six, open, press, quit, screen, star, until_drawn,
  until_saved, usual_save,
}
import ./main
import ./reading { expect_to_show }
import ./save_format

test "coming back finds the round, the marks and every step to undo" with scenarios {
  at_home(() => {
    var window = open()
    press(window, "{star}nnn12 ar2", until_drawn)
    window = come_back(window)
    expect_to_show(screen(window), ["Round 4 of", "Clock 0 min", "▲0 ▼4", "▲7 ▼0", "★············"])
    press(window, "uu", until_drawn)
    expect_to_show(screen(window), ["Clock 4 min", "▲0 ▼4", "▲3 ▼4", "steeped 0"])
    press(window, "uuu", until_drawn)
    expect_to_show(screen(window), ["Clock 0 min", "▲4 ▼0", "▲0 ▼7"])
    press(window, "u", until_drawn)
    expect_to_show(screen(window), ["▲0 ▼4", "▲0 ▼7"])
    quit(window)
  })
}

test "my time is kept, and only a faster win changes it" with scenarios {
  at_home(() => {
    var window = open()
    press(window, in_six, until_drawn)
    expect_to_show(screen(window), ["Best 3 min   Yours 6 min", "•············"])
    before = screen(window)
    window = come_back(window)
    expect screen(window) == before
    press(window, "r{star}", until_drawn)
    expect_to_show(screen(window), ["Yours 3 min", "★············"])
    press(window, "r{in_six}u", until_drawn)
    window = come_back(window)
    expect_to_show(screen(window), ["ready!", "Clock 6 min", "Yours 3 min", "★············"])
    quit(window)
  })
}

test "the game opens with no hint, refusal, help or menu" with scenarios {
  at_home(() => {
    var window = open()
    press(window, "a", until_drawn)
    before = screen(window)
    for key in ["h", " ", "?", "mn"] {
      press(window, key, until_drawn)
      expect screen(window) != before
      window = come_back(window)
      expect screen(window) == before
    }

    quit(window)
  })
}

test "the last keys are saved when the terminal closes or a signal comes" with scenarios {
  ending = each(0..3)
  at_home(() => {
    var window = open()
    press(window, "1a", until_drawn)
    press(window, " a", until_drawn)
    if ending == 0 {
      window.close_input()
    } else {
      window.signal(if ending == 1 { :hup } else { :term })
    }

    expect window.wait_for_exit(1s) is not none
    window = open()
    expect_to_show(screen(window), ["perfect", "★············"])
    quit(window)
  })
}

test "Ctrl-C saves while the sand falls, and a kill loses nothing that's a second old"
    with scenarios {
  loses_power = each(false, true)
  at_home(() => {
    var window = open()
    press(window, "2a", until_drawn)
    press(window, " ", until_drawn)
    expect_to_show(screen(window), ["The sand falls"])
    window.type_text("\x03")
    expect window.wait_for_exit(1s) == 130
    window = open()
    expect_to_show(screen(window), ["Clock 5 min", "bitter at 5", "The green tea is bitter"])
    press(window, "1", until_drawn)
    window.type_text("uu")
    wait(1s)
    if loses_power { cut_power() } else { window.signal(:kill) }
    window = open()
    expect_to_show(screen(window), ["Clock 0 min", "steeped 0"])
    quit(window)
  })
}

test "--save with a new name starts a new game, and leaves the usual save alone" with scenarios {
  at_home(() => {
    var window = open()
    press(window, star, until_drawn)
    window = come_back(window, "--save other")
    saved = copy_of_save()
    expect_to_show(screen(window), ["·············"])
    press(window, "n", until_drawn)
    window = come_back(window, "--save other")
    expect_to_show(screen(window), ["Round 2 of"])
    quit(window)
    expect read_file_bytes(usual_save) == saved
  })
}

test "the save is under XDG_STATE_HOME, unless that's empty" with scenarios {
  (state, path) = each(("/state/new", "/state/new/tea-by-sandglass/progress"), ("", usual_save))
  scenarios.run(
    main.main,
    autostart: false,
    settings: ["HOME=/home/me", "XDG_STATE_HOME={state}"],
    () => {
      window = open()
      press(window, "n", until_drawn)
      quit(window)
      expect read_file_bytes(path) is not none
    },
  )
}

// The game wrote this before its saving code was tidied, after "h1a a", "n12 a a" and "n1rh2".
const save_with_lineages = [
  "5465612062792053616e64676c6173732070726f67726573730a824c0aabed83ee00ad4230ad82ba392cf5621f4a",
  "6116ecb66ca53e111f4a6116ecb66ca53e1eb836ddd572640602660084c831767cd88363ec1eae59bed572640682",
  "ba392cf5621f4a6116ecb66ca53e04e085d90484308b9bd8c6d1f30164c1b1a600c151ba00c08ec5c10b0f004101",
  "0364c123b7c1b1a600c123b7c151ba00c123b7c08ec5c123b7c10b0f0082ba392cf5621f4a6116ecb66ca53e051f",
  "4a6116ecb66ca53e0184c831767cd88363ec1e86b1cdd572640682ba392cf560e085d90484308b9bd8c6d1f30066",
  "c1b1a600c1b1a601c08ec5c151ba00c08ec5c10b0f0041000566c123b7c1b1a600c123b7c1b1a601c123b7c08ec5",
  "c123b7c151ba00c123b7c08ec5c123b7c10b0f0082ba392cf5621f4a6116ecb66ca53e0c1f4a6116ecb66ca53e02",
  "84c831767cd88363ec1eb836ddd572640682ba392cf5621f4a6116ecb66ca53e10e085d90484308b9bd8c6d1f300",
  "60420001e063c123b7c1b1a600c070efc123b7c1b1a60182ba392cf5621f4a6116ecb66ca53e111f4a6116ecb66c",
  "a53e9a819617",
]

test "a save from before the tidying is written back byte for byte" {
  contents = codec.from_hex(save_with_lineages.join("")) else panic("it's hex")
  expect save_format.encode(save_format.decode(contents)) == contents
}

// Returns the sand in the two glasses, from left to right.
fn glasses(window: HostProcess) -> Text {
  shown = screen(window)
  captions = shown.lines().first_where(line => line.contains("▲")) else panic("there's no sand")
  captions.words().list()[..4].join(" ")
}

test "a save from before the tidying opens with its marks, its steps and each try's help"
    with scenarios {
  finish = "b2c a1b a c"
  at_home(() => {
    write_file(usual_save, codec.from_hex(save_with_lineages.join("")) else panic("it's hex"))
    window = open()
    expect_to_show(screen(window), ["Round 3 of", "☆★···········"])
    expect glasses(window) == "▲0 ▼4 ▲7 ▼0"
    press(window, "u1{finish}", until_saved)
    expect_to_show(screen(window), ["☆★☆··········"])
    press(window, "u".repeat(13), until_saved)
    expect glasses(window) == "▲4 ▼0 ▲0 ▼7"
    press(window, finish, until_saved)
    expect_to_show(screen(window), ["☆★★··········"])
    quit(window)
  })
}

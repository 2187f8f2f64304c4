// A save that's moved away, or replaced by an older copy, during play.
import server/scenarios { move_clock, remove_file, write_file }
import ./machine {
  at_home, come_back, copy_of_save, in_six, open, press, quit, saved_help, screen, star,
  until_saved, usual_save,
}
import ./reading { expect_to_show }

test "a hint in a save that's written anew doesn't wipe a round" with scenarios {
  set_back_by = each(0s, 1h)
  at_home(() => {
    (first, second) = (open(), open())
    press(first, "1a n", until_saved)
    remove_file(usual_save)
    move_clock(0s - set_back_by)
    press(second, "h", until_saved)
    press(first, "1", until_saved)
    quit(second)
    window = come_back(first)
    expect_to_show(screen(window), ["Round 2 of", "▲3 ▼0"])
    press(window, "p", until_saved)
    expect_to_show(screen(window), ["Clock 3 min", "ready!"])
    press(window, "uu", until_saved)
    expect_to_show(screen(window), ["Clock 0 min", "▲3 ▼0", "waiting"])
    press(window, "u", until_saved)
    expect_to_show(screen(window), ["Clock 0 min", "▲0 ▼3", "waiting"])
    quit(window)
  })
}

test "a save that's written anew with older steps gets the later ones back" with scenarios {
  at_home(() => {
    first = open()
    press(first, "1", until_saved)
    second = open()
    press(first, "ha n", until_saved)
    remove_file(usual_save)
    press(second, "nn1", until_saved)
    quit(second)
    press(first, "1", until_saved)
    window = come_back(first)
    expect_to_show(screen(window), ["Round 2 of"])
    press(window, "m", until_saved)
    expect screen(window).lines()[4].contains("under way")
    press(window, "mp", until_saved)
    expect_to_show(screen(window), ["ready!"])
    press(window, "a", until_saved)
    expect_to_show(screen(window), ["☆············"])
    quit(window)
  })
}

test "an older copy that's put back during play costs no step or help" with scenarios {
  at_home(() => {
    var window = open()
    press(window, "1", until_saved)
    older = copy_of_save()
    press(window, "han", until_saved)
    write_file(usual_save, older)
    press(window, "2", until_saved)
    window = come_back(window)
    press(window, "p", until_saved)
    expect_to_show(screen(window), ["steeped 0"])
    press(window, " a", until_saved)
    expect_to_show(screen(window), ["☆············"])
    quit(window)
  })
}

test "help that went to another file is added to the later steps" with scenarios {
  is_copy_put_back = each(false, true)
  at_home(() => {
    first = open()
    press(first, "1", until_saved)
    (second, older) = (open(), copy_of_save())
    press(first, "h", until_saved)
    if is_copy_put_back { write_file(usual_save, older) } else { remove_file(usual_save) }
    press(second, "a", until_saved)
    press(first, "n", until_saved)
    expect saved_help() == [true]
  })
}

test "neither an idle window nor an older copy brings back the help of a try that was undone"
    with scenarios {
  is_copy_put_back = each(false, true)
  at_home(() => {
    first = open()
    press(first, "1rh", until_saved)
    (second, older) = (open(), copy_of_save())
    press(first, "ur", until_saved)
    if is_copy_put_back { write_file(usual_save, older) }
    press(if is_copy_put_back { first } else { second }, "n", until_saved)
    expect saved_help() == [false, false]
  })
}

test "help doesn't lapse for steps that the same save replaces" with scenarios {
  (before_hint, without_try, with_try, rest) =
    each(("1r", "2", "r", star), ("1", in_six, "u", "uuuuu{star}"))
  at_home(() => {
    (first, second) = (open(), open())
    press(first, before_hint, until_saved)
    press(second, without_try, until_saved)
    remove_file(usual_save)
    press(first, "h", until_saved)
    quit(first)
    press(second, with_try, until_saved)
    window = come_back(second)
    press(window, rest, until_saved)
    expect_to_show(screen(window), ["☆············"])
  })
}

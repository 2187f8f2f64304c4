// What the game says under the counter.
import ./fake_screen { in_twelve, screen_after, to_green_and_black }

test "the remark fits what has happened" {
  for (keys, remark) in [
    ("", "Flip the small glass"),
    (" ", "No sand is running."),
    ("{to_green_and_black}h", "Hint: press 1, then 2, then Space."),
    ("1a h", "Hint: press a."),
    ("aah", "The best time can't be matched from here."),
    ("aa", "The green tea never steeped."),
    ("aaa", "That pot has been poured."),
    ("12 a a", "The green tea is weak, 1 minute short."),
    ("2a ", "The green tea is bitter, 2 minutes over."),
    ("{to_green_and_black}2b 1", "The black tea is bitter, 2 minutes over."),
    ("1a ", "The green tea is ready."),
    ("2 ", "The best time has gone by"),
    ("1a a1", "Served in 3 minutes, and nobody could do it faster."),
    ("{to_green_and_black}12 a a", "Green, just right."),
    ("{to_green_and_black}{in_twelve}", "Served in 12 minutes, but it can be done in 9."),
  ] {
    expect screen_after(keys).contains(remark)
  }
}

test "there's no hint once the best time is even a minute out of reach" {
  // From here the tea can be served in 10 minutes at the soonest, and the best is 9.
  expect screen_after("{to_green_and_black}12 1b h").contains("The best time can't be matched")
  expect screen_after("{to_green_and_black}12 1bh").contains("Hint: press a, then Space.")
}

test "the player isn't told that the tea can be served when it can't" {
  // The sencha needs two minutes, and the next glass to run out would take three or five.
  screen = screen_after("n2 2 a")
  expect screen.contains("The best time has gone by") and not screen.contains("can still serve")
}

test "a refusal is forgotten at the next key" {
  expect not screen_after(each(" 1", " u", " r", " n")).contains("No sand is running")
}

import ./reading { brightness }

test "every tea darkens with each minute, and goes on darkening once it's bitter" {
  tea = each(Tea.all)
  shades = List.filled_by(
    tea.minutes + 2,
    minute => brightness(tea_color(tea, F64(minute) / F64(tea.minutes))),
  )
  for minute in 1..shades.size { expect shades[minute] < shades[minute - 1] }
}

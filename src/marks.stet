// How each mark is drawn, in the header and in the menu.
import ./app { Mark }
import ./tone { Tone }

pub table look_of(mark: Mark) -> (Str, Tone) {
  :unserved          => ("·", :quiet)
  :served            => ("•", :good)
  :matched_with_help => ("☆", :active)
  :matched_best      => ("★", :active)
}

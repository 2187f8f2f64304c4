// The mark that stands for a round's medal, in the header and in the menu.
import ./app { Medal }
import ./tone { Tone }

pub table of(medal: Medal) -> (Str, Tone) {
  :unserved          => ("·", :quiet)
  :served            => ("•", :good)
  :matched_with_help => ("☆", :active)
  :matched_best      => ("★", :active)
}

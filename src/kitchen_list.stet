// The captions of the glasses and pots as a list, for a terminal that's too small for the pictures.
import extra/term_ui as ui
import ./animation { Snapshot }
import ./captions { Caption }
import ./tone { run }

pub fn rows(snapshot: Snapshot) -> Size {
  snapshot.kitchen.glasses.size + snapshot.kitchen.pots.size
}

pub fn show(snapshot: Snapshot) {
  kitchen = snapshot.kitchen
  ui.column(height: :fill, () => {
    for at, glass in kitchen.glasses { show_row(captions.of_glass(at, glass)) }
    for at, pot in kitchen.pots { show_row(captions.of_pot(at, pot, snapshot.motion)) }
  })
}

fn show_row(caption: Caption) {
  ui.styled_text(
    [run("[{caption.key}] {caption.name.pad_end(15)}", :plain), run(caption.state, caption.tone)],
    wraps: false,
  )
}

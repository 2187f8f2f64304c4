// Stands between the view and the terminal, to save before Ctrl-Z suspends the game.
import screen_io { ScreenIo }
import ./autosave

pub data SavingScreen { can_save: Bool }

pub SavingScreen is ScreenIo {
  forward size, palette, is_full_screen, hold, release, draw, write, read, wait_for_resize

  fn suspend(self) -> ScreenIo.suspend {
    if @can_save and not autosave.save_now() { return :canceled }
    ScreenIo.suspend()
  }
}

// Chooses which screen to show.
import extra/term_ui as ui
import ./app { App }
import ./finder_screen
import ./study_screen

pub fn show(edit app: App) {
  if edit app.open is some(open) {
    study_screen.show(edit open)
    if ui.is_pressed(:escape) or ui.is_pressed(:char('/')) { app.close() }
    if ui.is_pressed(:char('q')) { ui.quit() }
  } else {
    finder_screen.show(edit app)
  }
}

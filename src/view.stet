// Chooses which screen to show.
import extra/term_ui as ui
import ./app { App }
import ./finder_screen
import ./ratings_screen
import ./study_screen

pub fn show(edit app: App) {
  if edit app.open is some(open) {
    study_screen.show(edit open, is_from_table: app.ratings is not none)
    if ui.is_pressed(:escape) {
      app.close()
      start_work(edit app)
    }

    if ui.is_pressed(:char('/')) {
      app.close()
      app.ratings = none
    }

    if ui.is_pressed(:char('q')) { ui.quit() }
  } else if edit app.ratings is some(ratings) {
    ratings_screen.show(edit ratings)
    if ui.is_pressed(:enter) { app.open_rated() }
    if ui.is_pressed(:escape) { app.ratings = none }
    if ui.is_pressed(:char('q')) { ui.quit() }
  } else {
    finder_screen.show(edit app)
    if ui.is_pressed(:tab) {
      app.rate_matches()
      start_work(edit app)
    }
  }
}

// A short table is then ready for the very next key.
fn start_work(edit app: App) {
  if edit app.ratings is some(ratings) { ratings_screen.work(edit ratings) }
}

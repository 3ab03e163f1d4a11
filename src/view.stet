// Chooses which screen to show.
import ./app { App }
import ./finder_screen

pub fn show(edit app: App) { finder_screen.show(edit app) }

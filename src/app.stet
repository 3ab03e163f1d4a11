// The program's state, which knows nothing about the screen.
import ./finder { Finder }
import ./fleet { Entry }

pub type App { pub finder: Finder }

pub fn App.new(take entries: List<Entry>) -> App { App { finder: Finder.new(entries) } }

// What the user is working on. This module knows nothing about the screen.
import ./catalog
import ./lens { Lens }

pub type App { pub readonly lens: Lens }

pub fn App.new() -> App { App { lens: catalog.triplet() } }

// What the user is working on. This module knows nothing about the screen.
import ./analysis { Analysis }
import ./catalog
import ./lens { Lens }

pub type App { pub readonly lens: Lens, pub readonly analysis: Frozen<Analysis> }

pub fn App.new(take lens: Lens = catalog.triplet()) -> App {
  App { analysis: Frozen.of(analysis.of(lens)), lens }
}

// The styles that mean the same wherever they are on the screen.
import extra/tui { Style }

// Something is wrong: a ray is lost, surfaces cross, or a key was refused.
pub const alarm = Style { color: :red, bold: true }

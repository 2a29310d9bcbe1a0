// What the caller says about each thing on the screen.

// A place on the screen, in any unit. x grows to the right, and y grows downward.
pub data Rect { x: Int, y: Int, width: Size, height: Size }

pub data Control { id: Text, bounds: Rect, uses: Size = 0, is_enabled: Bool = true }

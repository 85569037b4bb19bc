// The user's say in how the light is turned.
import ./folds { Scale }

// The direction that light comes from, in degrees clockwise from north.
pub type Azimuth = Int where 0 <= it <= 360

// In degrees. Past a right angle the light would come from behind, and the relief would flip.
pub type MaxTurn = Int where 0 <= it <= 90

// The light may turn by `max_turn` from `main`, for lines that were found at `scale`.
pub data Steering { main: Azimuth, max_turn: MaxTurn, scale: Scale }

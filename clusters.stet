// Groups the homes on a property map into markers, at every zoom level, as listings come and go.

pub module

import ./grid
import ./position

pub type LongitudeE7 = position.LongitudeE7

pub type LatitudeE7 = position.LatitudeE7

pub type Position = position.Position
pub type CoordinateError = position.CoordinateError
pub type Zoom = grid.Zoom

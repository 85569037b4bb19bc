// A grid of heights, along with exactly where it lies.
import ./grid { Grid, Height, Shape }
import ./lattice { Lattice }

pub data Tile { lattice: Lattice, terrain: Grid }

pub fn Tile.new(take lattice: Lattice, shape: Shape, take heights: List<Height?>) -> Tile {
  require heights.size == shape.size()

  terrain = Grid { shape, placement: lattice.placement(shape), heights }
  Tile { lattice, terrain }
}

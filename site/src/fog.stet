// Makes a fog bank that drifts across the charts, parts in two and closes up again.
import random { Rng }
import ./carry
import ./grid { Area, Square, area_of, column_of, everywhere, row_of, side, square_count }
import ./voyage { Charts, Hour, hour_count }

// Lengths here are in hundredths of a square. They're whole numbers so that every browser makes
// the same fog from the same seed.
const unit = 100
const middle = (side - 1) * unit / 2

// The directions that the wind may take, each about one square long.
const winds: List<(Int, Int)> = [
  (100, 0), (92, 38), (71, 71), (38, 92), (0, 100), (-38, 92), (-71, 71), (-92, 38),
  (-100, 0), (-92, -38), (-71, -71), (-38, -92), (0, -100), (38, -92), (71, -71), (92, -38),
]

// How far the two halves of the bank lie from its line of drift, hour by hour.
const parting = [30, 100, 190, 200, 110, 30]

// How far the bank drifts in an hour. It's slower than a boat, so the boats can keep up.
const drift = 50

// Returns a bank of at most `size` squares an hour. It has no dead ends, so every cross that's
// carried comes from a mark that the player made.
pub fn roll_in(edit rng: Rng, size: Size) -> Charts {
  wind = winds[rng.below(winds.size)]

  // Some squares shed their fog all night and others only for an hour, which frays the edge.
  warmth = List.filled_by(square_count, _ => rng.below(65))
  var fog: Charts = [everywhere; hour_count]
  for hour in 0..hour_count {
    thinness = List.filled_by(
      square_count,
      square => distance_to_bank(square, hour, wind) + warmth[square] + rng.below(35),
    )
    fog[hour] = area_of(everywhere.squares().sorted_by(square => thinness[square])[..size])
  }

  carry.both_ways(fog)
}

fn distance_to_bank(square: Square, hour: Hour, wind: (Int, Int)) -> Int {
  (east, south) = (column_of(square) * unit - middle, row_of(square) * unit - middle)
  drifted = (2 * hour - (hour_count - 1)) * drift / 2
  along = (east * wind.0 + south * wind.1) / unit - drifted
  across = ((east * wind.1 - south * wind.0) / unit).abs() - parting[hour]
  (along * along + across * across).isqrt()
}

// Whether the fog is one bank at the first and last hours, and more than one at some hour between.
pub fn splits_and_rejoins(fog: Charts) -> Bool {
  fog[0].pieces().size == 1
    and fog[hour_count - 1].pieces().size == 1
    and fog.any(bank => bank.pieces().size > 1)
}

// Returns the squares that the fog never covers, which the charts show as land.
pub fn land_around(fog: Charts) -> Area {
  var land = everywhere
  for bank in fog { land = land.minus(bank) }
  land
}

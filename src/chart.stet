// The map: what's in each square, the landmarks, and where each group fishes.
import ./calendar { Month }
import ./sight { Landmark, Square }

pub type Terrain = land | water | reef | seagrass

// The limit only keeps the arithmetic in range. It's a million tonnes.
pub type Kilograms = Int where 1 <= it <= 1_000_000_000

pub type Squares = List<Square> where it.size > 0
pub type Months = List<Month> where it.size > 0

// One place that a group fishes with one kind of gear. The catch is spread evenly over its squares.
pub type Ground {
  pub readonly squares: Squares,
  pub gear: Text,
  pub readonly months: Months,
  pub monthly_catch: Kilograms,
}
  // Catch is counted by going through these lists, so a repeat in either would be counted twice.
  claim @squares.all_distinct(square => square)
  claim @months.all_distinct(month => month)

pub fn Ground.new(
  squares: Set<Square>,
  take gear: Text,
  months: [Month],
  monthly_catch: Kilograms,
) -> Ground {
  require not squares.is_empty(), not months.is_empty()
  claim every square: Square { result.squares.has(square) == squares.has(square) }
  claim every month: Month { result.months.has(month) == months.has(month) }
  claim result.gear == old gear and result.monthly_catch == monthly_catch

  Ground {
    squares: squares.keys(),
    gear,
    months: Month.all.filter(month => months.has(month)),
    monthly_catch,
  }
}

pub type Grounds = List<Ground> where it.size > 0

pub data Group { name: Text, grounds: Grounds }

// `terrain` is a list of rows, which are all the same length.
pub data Chart {
  title: Text,
  terrain: List<List<Terrain>>,
  landmarks: List<Landmark>,
  gear: List<Text>,
  groups: List<Group>,
}

pub fn Chart.rows(self) -> Size { @terrain.size }

pub fn Chart.columns(self) -> Size { @terrain.first()?.size else 0 }

// Returns none for a square that's off the map.
pub fn Chart.terrain_at(self, square: Square) -> Terrain? {
  row = try @terrain.get(square.row)
  copy row.get(square.column)
}

pub fn Chart.squares_of(self, kinds: [Terrain]) -> List<Square> {
  // Each square of those kinds is listed exactly once, and no other is.
  claim every square: Square {
    result.count(listed => listed == square) == if is_one_of(self, square, kinds) { 1 } else { 0 }
  }

  var squares = List<Square>()
  for row, line in @terrain {
    for column, terrain in line {
      invariant every square: Square {
        squares.count(listed => listed == square)
          == if (square.row < row or (square.row == row and square.column < column))
              and is_one_of(self, square, kinds) {
                1
              } else {
                0
              }
      }

      if kinds.has(terrain) { squares.push(Square { column, row }) }
    }
  }

  squares
}

spec fn is_one_of(chart: Chart, square: Square, kinds: [Terrain]) -> Bool {
  0 <= square.row < chart.terrain.size
    and 0 <= square.column < chart.terrain[square.row].size
    and kinds.has(chart.terrain[square.row][square.column])
}

pub fn Chart.sea(self) -> List<Square> { @squares_of([:water, :reef, :seagrass]) }

// What the owner's plan holds: what new mats cost, which mats there are already, and the rooms.
import ./layout { MatSize, Measure }

pub type Yen = u32

// One value for each size of mat.
pub data BySize<T> { full: T, half: T }

pub fn BySize.of(self, size: MatSize) -> edit T {
  match size {
    :full => @full
    :half => @half
  }
}

pub type Prices = BySize<Yen>

// The names of some existing mats.
pub type Stock = BySize<List<Text>>

pub data Inventory {
  stock: Stock = BySize { full: [], half: [] },  // These may go in any room.
  own: List<Stock> = [],                         // For each room, those that may go only there.
}

// Stands in place of a name on a mat that has to be bought.
pub const new_mat = "new"

pub spec fn times_in(mats: Stock, name: Text) -> Int {
  mats.full.count_of(name) + mats.half.count_of(name)
}

pub spec fn times_listed(existing: Inventory, name: Text) -> Int {
  times_in(existing.stock, name) + existing.own.sum(own => times_in(own, name))
}

// No name is listed twice, even under different sizes or rooms, and none is the word for a new mat.
pub spec fn has_distinct_names(existing: Inventory) -> Bool {
  times_listed(existing, new_mat) == 0 and every name: Text { times_listed(existing, name) <= 1 }
}

pub type Side = Measure where it > 0
pub data Rectangle { x: Measure, y: Measure, width: Side, depth: Side }

// The floor rectangles may overlap. Alcoves and hearths are cut out of them.
pub data Room {
  name: Text,
  floors: List<Rectangle> = [],
  alcoves: List<Rectangle> = [],
  hearths: List<Rectangle> = [],
  is_to_scale: Bool = true,  // False once the empty space between its parts has been narrowed.
}

pub data Plan { prices: Prices, existing: Inventory, rooms: List<Room> }

pub data Mistake { message: Text }

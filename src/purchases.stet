// Works out which existing mats a job reuses, and what has to be bought.
import ./layout { Mat, MatSize }
import ./plan { BySize, Prices, Stock }

// `reused` is a position in the stock of this mat's size, or none if the mat is bought.
pub data Supplied { mat: Mat, reused: Size? }

pub type Order {
  pub readonly mats: List<Supplied>,
  pub readonly bought: BySize<Size>,
  pub readonly cost: Int,
}
  // No existing mat is reused twice.
  claim every j in 0..@mats.size {
    every i in 0..j { not are_same_existing_mat(@mats[i], @mats[j]) }
  }

  claim every size: MatSize { @bought.of(size) == count_bought(@mats, size) }

spec fn are_same_existing_mat(a: Supplied, b: Supplied) -> Bool {
  a.reused is not none and a.reused == b.reused and a.mat.shape.size == b.mat.shape.size
}

// Each mat that's reused is one that the stock has.
pub spec fn is_from(order: Order, stock: Stock) -> Bool {
  every each in order.mats {
    if each.reused is some(position) { position < stock.of(each.mat.shape.size).size }
  }
}

spec fn count_bought(mats: [Supplied], size: MatSize) -> Int {
  mats.count(each => each.mat.shape.size == size and each.reused is none)
}

spec fn shortfall(mats: [Mat], stock: Stock, size: MatSize) -> Int {
  max(mats.count(mat => mat.shape.size == size) - stock.of(size).size, 0)
}

// What it costs to buy just the mats that the stock can't supply.
pub spec fn price_of(mats: [Mat], stock: Stock, prices: Prices) -> Int {
  shortfall(mats, stock, :full) * prices.full + shortfall(mats, stock, :half) * prices.half
}

// Hands out the existing mats in the order they're listed, and buys the rest.
pub fn order(mats: [Mat], stock: Stock, prices: Prices) -> Order {
  require mats.size <= layout.max_squares
  claim never panics
  claim result.mats.size == mats.size and every i, mat in mats { result.mats[i].mat == mat }
  claim is_from(result, stock)
  claim every size: MatSize { result.bought.of(size) == shortfall(mats, stock, size) }
  claim result.cost == result.bought.full * prices.full + result.bought.half * prices.half
  claim result.cost == price_of(mats, stock, prices)

  var supplied = List<Supplied>()
  var reused = BySize<Size> { full: 0, half: 0 }, bought = BySize<Size> { full: 0, half: 0 }
  for at, mat in mats {
    invariant supplied.size == at and every i in 0..at { supplied[i].mat == mats[i] }
    invariant every each in supplied {
      if each.reused is some(position) { position < reused.of(each.mat.shape.size) }
    }

    invariant reused.full
      == min(mats[..at].count(each => each.shape.size == :full), stock.full.size)
    invariant reused.half
      == min(mats[..at].count(each => each.shape.size == :half), stock.half.size)
    invariant bought.full == shortfall(mats[..at], stock, :full) == count_bought(supplied, :full)
    invariant bought.half == shortfall(mats[..at], stock, :half) == count_bought(supplied, :half)

    size = mat.shape.size
    if reused.of(size) < stock.of(size).size {
      supplied.push(Supplied { mat, reused: reused.of(size) })
      reused.of(size) += 1
    } else {
      supplied.push(Supplied { mat, reused: none })
      bought.of(size) += 1
    }
  }

  Order { mats: supplied, bought, cost: bought.full * prices.full + bought.half * prices.half }
}

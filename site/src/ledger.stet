// The account of a jump's energy. It's kept in whole millijoules, so that it balances exactly.

// All the work that her muscles can do in one jump.
pub const muscle_limit = 900_000

// Where the energy that can still lift her is. Her height is counted from where she stands.
pub data Stores { speed: Size = 0, bend: Size = 0, height: Size = 0 }

pub fn Stores.total(self) -> Int { @speed + @bend + @height }

// The ways in which energy leaves the jump for good.
pub type Loss = plant | braking | friction | left_in_pole | snap

pub type Ledger {
  pub readonly run: Int,
  pub readonly muscle: Int,
  pub readonly stores: Stores,
  losses: [Int; 5],
}
  // Every millijoule came from her run or her muscles, and is either in a store or lost.
  claim @stores.total() + @losses.sum() == @run + @muscle
  claim 0 <= @muscle <= muscle_limit <= 900_000
  claim every lost in @losses { lost >= 0 }
  claim @stores.total() <= @run + @muscle

pub fn Ledger.new(run: Size) -> Ledger {
  claim result.run == run and result.muscle == 0 and result.stores == Stores { speed: run }

  Ledger { run, muscle: 0, stores: Stores { speed: run }, losses: [0; 5] }
}

pub fn Ledger.lost(self, loss: Loss) -> Int { @losses[Int(loss)] }

pub fn Ledger.muscle_left(self) -> Int { muscle_limit - @muscle }

// Records a change that nobody pushed for, so it's refused if it would make energy.
pub fn Ledger.settle(edit self, stores: Stores, loss: Loss) -> Bool {
  claim result == (stores.total() <= old @stores.total())
  claim if result { @stores == stores } else { identical(self, old self) }
  claim @run == old @run and @muscle == old @muscle
  claim @lost(loss) == (old self).lost(loss) + old @stores.total() - @stores.total()

  shortfall = @stores.total() - stores.total()
  if shortfall < 0 { return false }
  @losses[Int(loss)] += shortfall
  @stores = stores
  true
}

// Records a move of her own. Her muscles pay for a gain, and it's refused if they can't. They
// aren't paid back for what they absorb.
pub fn Ledger.exert(edit self, stores: Stores) -> Bool {
  claim result == (stores.total() - old @stores.total() <= muscle_limit - old @muscle)
  claim if result { @stores == stores } else { identical(self, old self) }
  claim @run == old @run and @muscle == old @muscle + max(0, @stores.total() - old @stores.total())

  gain = stores.total() - @stores.total()
  if gain <= 0 { return @settle(stores, :braking) }
  if gain > @muscle_left() { return false }
  @muscle += gain
  @stores = stores
  true
}

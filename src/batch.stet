// What's in a tank, or on its way between two: some wine, and how far down it has been moved.
import server/store
import ./names { Rank }
import ./wine { Part, Wine }

// The wine may only take a name whose rank is `best_rank` or humbler.
pub type Batch { pub readonly wine: Wine, pub readonly best_rank: Rank }
  // An empty tank doesn't hold down the next wine that goes into it.
  claim if @wine.volume == 0 { @best_rank == 1 }

pub Batch is store.Row

// Makes a batch of wine that has never been moved down, such as a pressing.
pub fn Batch.new(take wine: Wine = Wine()) -> Batch { Batch { wine, best_rank: 1 } }

// Mixed wines can't be told apart again, so the whole takes the humbler rank.
pub fn Batch.add(edit self, added: Batch) {
  claim @best_rank >= old @best_rank and @best_rank >= added.best_rank
  claim @best_rank == old @best_rank or @best_rank == added.best_rank

  @wine.add(added.wine)
  @best_rank = max(@best_rank, added.best_rank)
}

pub fn Batch.draw(edit self, volume: Part) -> Batch {
  require volume <= @wine.volume

  claim result.best_rank == old @best_rank
  claim if @wine.volume > 0 { @best_rank == old @best_rank }

  drawn = Batch { wine: @wine.draw(volume), best_rank: @best_rank }
  if @wine.volume == 0 { @best_rank = 1 }
  drawn
}

pub fn Batch.move_down(edit self, rank: Rank) {
  require @wine.volume > 0, rank >= @best_rank

  claim @best_rank == rank

  @best_rank = rank
}

// Undoes an `add` that didn't mix two ranks, and returns what was added.
pub fn Batch.take_back(edit self, added: Wine) -> Batch {
  require added.volume > 0

  claim result.best_rank == old @best_rank
  claim if @wine.volume > 0 { @best_rank == old @best_rank }
  claim every lot, part in @wine.parts { (old @wine).amount(lot) >= part }

  taken = Batch { wine: added, best_rank: @best_rank }
  @wine.take_back(added)
  if @wine.volume == 0 { @best_rank = 1 }
  taken
}

// Undoes a `draw`.
pub fn Batch.put_back(edit self, drawn: Batch) {
  require @wine.volume == 0 or @best_rank == drawn.best_rank

  claim @best_rank == drawn.best_rank and @best_rank >= old @best_rank
  claim every lot, part in (old @wine).parts { @wine.amount(lot) >= part }

  @wine.put_back(drawn.wine)
  @best_rank = drawn.best_rank
}

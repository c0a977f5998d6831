// Whether a change did just what its record says. `State.rules` asks these of every change. They
// judge the work of cellar.stet, so they mustn't call it.
import ./records { Record }

// A bottling takes just the wine that its bottles hold.
pub fn fills_its_bottles(record: Record) -> Bool {
  :bottling(bottling) = record.event else return true
  record.wine.volume == bottling.bottles * bottling.bottle_ml * 1_000
}

// The stored data, and the rules that every change to it has to follow. A function that edits it
// and then fails may have made some of its edits, and relies on the store to discard them.
import time
import server/saved_state { Tx }
import server/store
import ./allowance
import ./audit
import ./batch { Batch }
import ./history
import ./names { Name, Rank }
import ./records { Record }
import ./vineyard { Harvest, Plots }
import ./wine { Lot, Wine }

part state_rules

// Cellar hands have role 0.
pub const owner_role = 1

pub type State {
  pub plots: Plots = store.Table(),
  pub names: store.Table<Text, Name> = store.Table(),
  pub harvests: store.Table<Text, Harvest> = store.Table(),
  pub tanks: store.Table<Text, Batch> = store.Table(),
  pub records: store.Table<Text, Record> = store.Table(),
  pub bottled: store.Table<Text, Wine> = store.Table(),  // all that carries each name
}

pub State is store.Tables

// Returns all the wine that has been bottled under the name.
pub fn State.bottled_wine(self, name_id: Str) -> Wine {
  // The code and its claims both call this, so only this claim would notice a mistake in it.
  claim every lot: Lot { result.amount(lot) == @counted(name_id, lot) }

  @bottled.get(name_id) else Wine()
}

spec fn State.counted(self, name_id: Str, lot: Lot) -> Int {
  if @bottled.row(name_id) is some(wine) { wine.amount(lot) } else { 0 }
}

pub fn State.is_within_allowance(self, name_id: Str) -> Bool {
  bottled = @bottled.get(name_id) else return true
  @names.get(name_id) is some(name) and allowance.covers(name, @plots, bottled)
}

pub fn State.is_within_every_allowance(self) -> Bool {
  @bottled.all().keys().all(name_id => @is_within_allowance(name_id))
}

pub const database = saved_state.Database<State>.new()

pub State is saved_state.Stored {
  keeps_members = true

  // This runs after every change, whichever route made it. If a rule is broken, nothing is saved.
  fn rules(before: State, after: State, edit tx: Tx) {
    // A new table won't compile until it's listed here, so that its rules aren't forgotten.
    State { plots: _, names: _, harvests: _, tanks: _, records: _, bottled: _ } = after

    // Each group is in state_rules.stet, and keeps the rule of NOTES.md that's beside it. The most
    // basic come first, since later ones build on them and the log names the first that's broken.
    access_rules(before, after, edit tx)     // 6. Access
    entry_rules(before, after, edit tx)      // 7. Entries
    plot_rules(before, after, edit tx)       // 11. Plots
    liter_rules(before, after, edit tx)      // 3. Liters
    record_rules(before, after, edit tx)     // 8. Records
    rank_rules(before, after, edit tx)       // 2. Ranks
    void_rules(before, after, edit tx)       // 9. Voids, and 2. Ranks in a void
    allowance_rules(before, after, edit tx)  // 1. Allowances
    label_rules(before, after, edit tx)      // 4. Labels

    // The groups add up volumes, and these say the same of each lot, for rules 1 and 3. They stay
    // here because only a function with a `proved require` passes its callees' on to the routes.
    if not tx.skips_proof {
      proved require every lot: Lot { is_accounted_for(before, after, lot) }
      proved require every name_id: Text, lot: Lot {
        is_counted_against(before, after, name_id, lot)
      }
    }

    // The stored data can't show the others, so they're kept elsewhere:
    // - 5. Offers, by the claims on `offers.offer` and `cellar.bottle`
    // - 6. Access, as to who sees anything, by the claim on `add_routes` in main.stet
    // - 7. Entries, as to retries, by `store_options` in main.stet
    // - 10. Mixing, by the claims on `mixing.check` and `cellar.pour_into`
    // - 11. Plots, as to confirming a change, by the claim on `plot_changes.set_plot`
    // - 12. Owners, by owner.stet
  }
}

// The land that the wine comes from.
import server/store
import ./voids { Void }

// What the winery calls a plot, a grape variety, a name or a tank, such as "vigna-alta". There's
// only one way to spell each, so "Merlot" can't slip past a limit on "merlot".
pub type Id = Text where is_id(it), "must be 1 to 64 lower-case letters, digits and hyphens"

fn is_id(text: Str) -> Bool {
  1 <= text.size <= 64 and text.bytes.all(byte => byte is 'a'..='z' | '0'..='9' | '-')
}

// The last of the four places is a square meter.
pub type Hectares = Decimal(4)
pub type Area = Hectares where 0 < it <= 100_000

// A plot grows one variety. A mixed vineyard is entered as a plot for each.
pub data Plot {
  variety: Id,
  hectares: Area,
  first_vintage: Vintage? = none,
  last_vintage: Vintage? = none,
} where are_in_order(first_vintage, last_vintage)

pub type Plots = store.Table<Text, Plot>

pub type Vintage = Int where 1800 <= it <= 9999

pub fn are_in_order(first: Vintage?, last: Vintage?) -> Bool {
  match (first, last) {
    (some(from), some(until)) => from <= until
    else => true
  }
}

// Whether the plot may be harvested in this vintage.
pub fn Plot.has_vintage(self, vintage: Vintage) -> Bool {
  // The code and its claims both call this, so only this claim would notice a mistake in it.
  claim result
    == not ((@first_vintage is some(first) and vintage < first)
      or (@last_vintage is some(last) and vintage > last))

  are_in_order(@first_vintage, vintage) and are_in_order(vintage, @last_vintage)
}

pub type Kilograms = Int where 1 <= it <= 10_000_000

// The grapes that were picked in one plot at one time. They may be pressed a part at a time.
pub data Harvest {
  plot: Text,
  vintage: Vintage,
  kilograms: Kilograms,
  unpressed_kilograms: Int,
  recorded_at: Moment,
  recorded_by: Text,
  voided: Void? = none,
} where 0 <= unpressed_kilograms <= kilograms

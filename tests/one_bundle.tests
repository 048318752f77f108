// A cart under one bundle offer, for the tests that draw such offers. Each of them draws its own
// cases, to suit what it checks.

import /promotions { Quote }
import /src/cart { Line }
import /src/offer { Bundle, Offer, Reward }
import ./plain { arrangements, rewarded_worth }
import ./shop { deal, quote_for }

// Each unit is a line of its own.
pub data Case { bundle: Bundle, reward: Reward, units: List<Line>, max_saving: Int? = none }

// The offer's id is "deal".
pub fn Case.quote(self) -> Quote {
  quote_for([Offer { ..deal("deal", @bundle, @reward), max_saving: @max_saving }], @units)
}

// Returns what the reward could be on, for each arrangement of these units as one bundle.
pub fn Case.worths(self, units: [Line]) -> List<Int> {
  arrangements(@bundle.slots, units).map(each => rewarded_worth(@bundle, units, each))
}

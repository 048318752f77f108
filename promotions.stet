// Applies bundles, coupons and spending thresholds to a shopping cart.

pub module

import ./src/ledger

pub type Cents = ledger.Cents

pub type Unit = ledger.Unit
pub type Share = ledger.Share
pub type Discount = ledger.Discount

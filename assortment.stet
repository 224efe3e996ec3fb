// Chooses which options to offer, and at which listed prices, when each customer takes their
// favorite available option and adding one can steal from another.

pub module

import ./market as markets

pub type Price = markets.Price
pub type Option = markets.Option
pub type Preference = markets.Preference
pub type CustomerType = markets.CustomerType
pub type Market = markets.Market
pub type InvalidMarket = markets.InvalidMarket

// Steers through a catalog by requests such as "cheaper" or "lighter", staying near the current
// item and offering the trade-offs that the remaining items really make.

pub module

// A panic would crash the program that calls this package, so each one has to be ruled out.
must not panic

import ./attribute
import ./catalog
import ./change
import ./offer
import ./request
import ./session

pub type Amount = attribute.Amount
pub type Attribute = attribute.Attribute
pub type Better = attribute.Better
pub type Item = attribute.Item
pub type Kind = attribute.Kind
pub type Margin = attribute.Margin
pub type Scale = attribute.Scale
pub type Value = attribute.Value
pub type Weight = attribute.Weight

pub type Catalog = catalog.Catalog
pub type CatalogError = catalog.CatalogError

pub type Change = change.Change
pub type Explanation = request.Explanation
pub type Reason = request.Reason
pub type Request = request.Request
pub type RequestError = request.RequestError

pub type Offer = offer.Offer
pub type Session = session.Session
pub type Step = session.Step

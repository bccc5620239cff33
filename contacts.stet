// Predicts the contacts of a delay-tolerant network from a log of past ones, and plans routes for
// bundles.

pub module

must only panic explicitly

import ./contact

pub type Volume = contact.Volume

pub type Node = contact.Node
pub type Pair = contact.Pair
pub type Contact = contact.Contact
pub type ContactError = contact.ContactError

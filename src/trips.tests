// A voyage as the tests draw it. Every test of a generated voyage takes a Trip, and uses as much of
// it as it needs.
import ./invoice_model { Item, with_invoice }
import ./model { Model, Plan, Step, model_of }
import ./voyage { Voyage }

pub data Trip {
  plan: Plan,
  steps: List<Step>,
  turns_back: Bool,  // whether the stops that are left after the steps are skipped, or made
  has_invoice: Bool,
  items: List<Item>,  // the invoice's lines, but for the last
  adjustment: i16,    // in cents, which that last line brings about
}

pub fn Trip.model(self) -> Model { model_of(@plan, @steps, @turns_back) }

pub fn Trip.without_invoice(self) -> Voyage { @model().voyage() }

pub fn Trip.with_invoice(self) -> Voyage { with_invoice(@model(), @items, @adjustment) }

pub fn Trip.voyage(self) -> Voyage {
  if @has_invoice { @with_invoice() } else { @without_invoice() }
}

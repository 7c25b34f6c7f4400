// The kinds of round, in the order that they're offered.
import ./prices { Pair, Place, Price }

pub const max_rows = 1_000

pub table Kind    | title: Str        | place: Place {
  lower_registers | "Lower registers" | :register
  change_labels   | "Change labels"   | :label
  raise_registers | "Raise registers" | :register
}

// The round that a product's next step belongs in, or none if it has reached `target`.
pub fn kind_for(pair: Pair, target: Price) -> Kind? {
  claim result?.place == pair.next_step(target)
  claim (result == :lower_registers) == (pair.register > target)
  claim (result == :raise_registers) == (pair.register < target and pair.label == target)

  place = try pair.next_step(target)
  if place is :label { return :change_labels }
  if pair.register > target { :lower_registers } else { :raise_registers }
}

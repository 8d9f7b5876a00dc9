import ./helpers { chain_of }
import ./names { Name }
import ./relation { Relation }

fn advice_after(steps: [Relation]) -> Text {
  chain = chain_of(steps)
  advice(Map.of(chain.stops(), id => (id, Name { term: "t{Int(id)}", country: "Spain" })), chain)
}

expect advice_after([:equal]).contains("one term can stand for the other")
expect advice_after([:overlapping]).contains("they share some cases, and each has others")
expect advice_after([:distinct]) == "They have no case in common."
expect advice_after([:broader, :narrower]).starts_with("They share some cases, but")
expect advice_after([:narrower, :broader]).ends_with("they may have no case in common.")

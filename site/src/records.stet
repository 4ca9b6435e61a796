// The best applause for each bill, which the browser keeps between visits.
import json { Json }
import storage
import ./rules/act { Bill }

// The keys are the bills' names.
data Records { applause: Map<Text, Int> = Map() }
Records is Json

live saved = storage.slot("records", Records {})

pub fn best(bill: Bill) -> Int { @saved.value.applause.get(bill.name) else 0 }

// Keeps a score if it beats the best so far, and returns whether it did.
pub fn submit(bill: Bill, applause: Int) -> Bool {
  @saved.change(it => {
    is_better = applause > (it.applause.get(bill.name) else 0)
    if is_better { it.applause[bill.name] = applause }
    is_better
  })
}

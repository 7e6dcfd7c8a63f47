// What's found about a label whose references no longer have their own definition. It's a parting
// if they have none, and a mixup if they've picked up another page's.
import ./additions { Addition }
import ./aims { Destination }
import ./verdict { Reason }

// `at` is the first of the references, and `name` is how their own definition spelled the label.
pub data LabelFinding { at: Int, name: List<u8>, outcome: Outcome }

pub type Outcome =
  | restored(Destination, Addition)
  | left(reason: Reason, candidates: List<Destination>)

// Returns the finding as it's reported if its definition isn't added after all.
pub fn LabelFinding.given_up(self, reason: Reason) -> LabelFinding {
  :restored(destination, _) = @outcome else return self
  LabelFinding { ..self, outcome: :left(reason, [destination]) }
}

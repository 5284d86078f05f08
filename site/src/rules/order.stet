// A piece of work in the yard, whether a form asks for it or a job suggests it.
import ./days { Day }
import ./wood { Centimetres }
import ./yard { Destination, Yard }

// Splitting and restacking both just move wood.
pub type Work = move | saw(length: Centimetres)

// `amounts` has the litres to take from each batch of the pile.
pub data Order { work: Work, from: Int, amounts: List<Int>, to: Destination, day: Day }

// Returns the id of the pile that the wood goes to.
pub fn Order.carry_out(self, edit yard: Yard, today: Day) -> ignorable Int {
  match @work {
    :move => yard.restack(@from, @amounts, @to, @day)
    :saw(length) => yard.saw(@from, @amounts, length, @to, @day, today)
  }
}

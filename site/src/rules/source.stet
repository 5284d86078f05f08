// Where the wood on each line of a record came from.
import ./book { Burn }
import ./refusal { Refusal }
import ./stove { Burned, Stove }
import ./yard { Yard }

// `outside` is wood that isn't in the book, and `unsaid` is a line whose pile hasn't been chosen.
pub type Source = unsaid | outside | pile(id: Int)

// What a line begins as, given the pile that's suggested for it.
pub fn first_source(suggested: Int?, yard: Yard) -> Source {
  claim every id: Int { (result == :pile(id)) == (suggested == id) }

  // The harm: burned wood stays in the book, though nobody chose that.
  claim (result == :outside) == (suggested is none and yard.piles.is_empty())

  if suggested is some(id) { return :pile(id) }
  if yard.piles.is_empty() { :outside } else { :unsaid }
}

// A line can do without a source only if it burned nothing.
pub fn burn_from(source: Source, stove: Stove, litres: Burned) -> Burn {
  claim fails == (source == :unsaid and litres > 0)
  claim if succeeds {
    result.stove == stove.id
      and result.litres == litres
      and every id: Int { (result.pile == id) == (source == :pile(id)) }
  }

  if source == :unsaid and litres > 0 { fail Refusal.no_pile_chosen(stove.name) }
  Burn { stove: stove.id, litres, pile: if source is :pile(id) { id } else { none } }
}

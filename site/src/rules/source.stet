// Where the wood on each line of a record came from.
import ./yard { Yard }

// `outside` is wood that isn't in the book, and `unsaid` is a line whose pile hasn't been chosen.
pub type Source = unsaid | outside | pile(id: Int)

// What a line begins as, given the pile that's suggested for it.
pub fn first_source(suggested: Int?, yard: Yard) -> Source {
  claim every id: Int { (result == :pile(id)) == (suggested == id) }

  // The harm: burned wood stays in the book, though nobody chose that.
  claim (result == :outside) == (suggested is none and yard.piles.is_empty())

  if suggested is some(id) { :pile(id) } else { :outside }
}

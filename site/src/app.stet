import calls { CallError }

import ./layout { Layout }
import ./screens/overview
import ./screens/pile
import ./screens/piles
import ./screens/settings
import ./screens/stoves
import ./screens/visits

view NotFound(error: CallError) at else in Layout {
  <title>"Not found · Firewood Book"</title>
  <h1>{error.message}</h1>
  <p><a href="/">"Go to the overview"</a></p>
}

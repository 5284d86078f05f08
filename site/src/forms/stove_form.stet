import ../rules/book { unsaved }
import ../rules/stove { Room, Stove }
import ../rules/visit { days_to_learn }
import ../rules/wood { Centimetres }
import ../state
import ../words
import ./form { BasketCount, FormDialog, NameField, litres_of_baskets }

pub const new_stove = Stove {
  id: unsaved,
  name: "",
  room: :sauna,
  longest_log: 40,
  winter_guess: 75,
  summer_guess: 50,
}

pub view StoveForm(stove: Stove, on.close) {
  var name = stove.name
  var room = stove.room
  var longest_log: Centimetres? = stove.longest_log
  var in_winter = BasketCount.of(words.in_baskets(stove.winter_guess))
  var in_summer = BasketCount.of(words.in_baskets(stove.summer_guess))
  var use_first = stove.use_first
  var problem: Text? = none

  fn save() {
    edited = Stove {
      id: stove.id,
      name: @name.trim(),
      room: @room,
      longest_log: @longest_log else return,
      winter_guess: litres_of_baskets(@in_winter else return),
      summer_guess: litres_of_baskets(@in_summer else return),
      use_first: @use_first,
    }

    @problem = state.change("Saved {edited.name}.", book => book.save_stove(edited))
    if @problem is none { on.close() }
  }

  <FormDialog
    title={if stove.id == unsaved { "New stove" } else { "Edit the stove" }}
    accept="Save"
    problem={@problem}
    on.submit={save()}
    on.close={on.close()}
  >
    <NameField label="Name" name={edit @name}/>
    <div class="pair">
      <label>
        "It heats the"
        <select value={edit @room}>
          for choice in Room.all { <option value={choice.name}>{choice.label}</option> }
        </select>
      </label>
      <label>
        "Longest log, cm" <input required inputmode="numeric" value={edit @longest_log}/>
      </label>
    </div>
    <div class="pair">
      <label>
        "Baskets a winter day" <input required inputmode="decimal" value={edit @in_winter}/>
      </label>
      <label>
        "Baskets a summer day" <input required inputmode="decimal" value={edit @in_summer}/>
      </label>
    </div>
    <p class="muted">
      "A guess will do. Until you've recorded {days_to_learn} days in that season, it stands in for "
      "the missing ones."
    </p>
    <label>
      "Use up first"
      <select value={edit @use_first}>
        <option value="">"No pile"</option>
        for stock in state.stocks {
          pile = state.book.yard.piles.get(stock.id) else continue
          <option value="{stock.id}">{pile.name}</option>
        }
      </select>
    </label>
  </FormDialog>
}

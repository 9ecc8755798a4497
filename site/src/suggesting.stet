import text_search
import widgets/combobox { Combobox }

// A text field that offers what has been entered before, and still takes anything else.
pub view SuggestingInput(edit text: Text, known: List<Text>, ...Combobox) {
  live matches = known.filter(option => text_search.contains(option, @text))

  <Combobox
    text={@text}
    options={@matches}
    no_options=""
    on.input={@text = value}
    on.pick={@text = value}
    ...
  >
    view row(option) { {option} }
  </Combobox>
}

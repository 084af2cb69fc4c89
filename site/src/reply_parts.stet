// How replies are entered and shown, whether they're a resident's or a relative's.
import unicode
import ../../share/replies { Reply }

// Radio buttons for a Reply's `choice`. A form reads the blank one as none.
pub view ChoiceTiles(legend: Str, choices: [Text], chosen: Reply? = none) {
  <fieldset class="tiles">
    <legend>{legend}</legend>
    for choice in choices {
      <label>
        <input
          type="radio"
          name="choice"
          value={choice}
          checked={chosen?.choice == choice}
          required
        />
        {choice}
      </label>
    }
    <label>
      <input
        type="radio"
        name="choice"
        value=""
        checked={chosen is some(reply) and reply.choice is none}
      />
      "Something else"
    </label>
  </fieldset>
}

// Quotation marks are kept for what a resident has really said.
pub view OwnWords(words: Str) {
  if not words.is_blank() { <p class="words">"“{with_plain_breaks(words).trim()}”"</p> }
}

// A browser only starts a line at "\n", and pasted words may have another kind of break. Several in
// a row become one.
fn with_plain_breaks(words: Str) -> Text {
  lines = unicode.split_where(words, c => c is '\n'..='\r' | '\u{85}' | '\u{2028}' | '\u{2029}')
  lines.filter(line => not line.is_blank()).join("\n")
}

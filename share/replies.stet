// Residents and relatives reply to a question in the same way, so that the two can be compared.

pub type Words = Text where it.char_count() <= 500, "Keep this to 500 characters."

// `choice` is one of the question's choices, or none for "Something else".
pub data Reply { choice: Text?, words: Words = "" }

pub fn Reply.label(self) -> Text { @choice else "Something else" }

pub fn Reply.fits(self, choices: [Text]) -> Bool {
  claim result
    == ((any choice in choices { @choice == choice })
      or (@choice is none and not @words.is_blank()))

  if @choice is some(choice) { choices.has(choice) } else { not @words.is_blank() }
}

// What a relative is told when their guess is final and no answer stands.
pub fn struck_out_notice(name: Str) -> Text {
  "The answer recorded for {name} was struck out. Your guess stays final."
}

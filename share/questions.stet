// What the questionnaires ask.
import ./counting { Mood }
import ./stages { Stage }

// There's no middle rating, so that nobody has to guess which way an answer leans.
pub table Rating | label: Str       | mood: Mood {
  very_happy     | "Very happy"     | :happy
  fairly_happy   | "Fairly happy"   | :happy
  fairly_unhappy | "Fairly unhappy" | :unhappy
  very_unhappy   | "Very unhappy"   | :unhappy
}

pub table Firmness | label: Str {
  too_soft         | "Too soft"
  just_right       | "Just right"
  too_firm         | "Too firm"
}

pub table Agreement | label: Str {
  yes               | "Yes"
  unsure            | "Not sure"
  no                | "No"
}

pub const rating_question = "How happy are you with the way you're sleeping?"
pub const firmness_question = "How does the mattress feel?"

// Each stage also has one question of its own.
pub table own_question(stage: Stage) -> Str {
  :week         => "Do you sleep better than on your old mattress?"
  :month        => "Do you wake up rested most mornings?"
  :three_months => "Would you buy this mattress again?"
}

pub type Comment = Text where it.char_count() <= 1_000, "Keep this to 1,000 characters."

// `agreement` is the reply to the stage's own question.
pub data Answer { rating: Rating, firmness: Firmness, agreement: Agreement, comment: Comment = "" }

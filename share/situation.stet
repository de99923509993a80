// What someone came about, in an adviser's words.

pub type SituationText = Text where it.char_count() <= 300, "Keep the situation to 300 characters."

// Its owner's answer, when they're asked to share it.
pub type Consent = awaited | given | declined

// What a form has for one question. An unlisted answer is one that the question doesn't offer.
pub type Entry = blank | answer(Size) | unlisted

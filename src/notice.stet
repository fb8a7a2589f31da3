// What the grower is told about the last key.

// It's shown until the next key.
pub type Notice = done(Text) | warned(Text) | refused(Text)

// Why something wasn't done, in words for the grower.
pub data Refusal { message: Text }

// Players' names.

// Everyone sees a name, so it mustn't be able to pass for a message.
pub type Name = Text where 1 <= it.size <= 16 and it.bytes.all(c => c is 'a'..='z' | '0'..='9')

// What a tag stands for, however it was spelled. Everything here is identified by the main name
// that the moderator gave it.

pub type Meaning = fandom(Text) | character(Character) | theme(Text)

// Characters in different fandoms may have the same name.
pub data Character { name: Text, fandom: Text }

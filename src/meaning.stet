// What a tag stands for, however it was spelled. Everything here is identified by the main name
// that the moderator gave it.

pub type Meaning = theme(Text)

// What a server calls a holder, a stack or an item.

pub type Name = distinct Text

pub fn of(text: Str) -> Name { Name(text) }

// For people to read.
pub fn Name.shown(self) -> Text { Text(self) }

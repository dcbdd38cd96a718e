// What the station stocks.

const code_characters = ascii_set("abcdefghijklmnopqrstuvwxyz0123456789-_")

// An item's name in paths and reports, such as "fresh-milk".
pub type Code = Text where 1 <= it.size <= 64 and it.bytes.all(byte => code_characters.has(byte))

pub type Label = Text where 1 <= it.size <= 200

pub data Item { name: Label, unit: Label }

reference: u32
notes: text(40) =   # Nothing after the = fixes a blank default.
team: text(8)
closed_on: date?
priority: u8 = 3

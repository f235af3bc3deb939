reference: u32
notes: text(40)
team: text(8)
closed_on: date?
priority: u8
ward: u8?   # This one is new.

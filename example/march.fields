reference: u32
notes: text(40)
service_team: text(8)   # This was team.
closed_on: date?
priority: u8
ward: u8?

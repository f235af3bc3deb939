# A county council's service request, in the order that its fields were added over the years.
reference: u32
channel: text(6)
customer_name: text(40)
customer_email: text(48)
customer_phone: text(14)
description: text(120)
received: date
service: text(10)
priority: u8
ward: u8
is_closed: bool
closed_on: date?

# Roads
street_id: u32?
defect_depth_mm: u16?
is_on_carriageway: bool?
lamp_number: u16?
lamp_fault: text(12)

# Waste
property_id: u64?
bin_kind: text(9)
missed_on: date?
bulky_items: u8?
fee_pence: u32?
payment_id: u64?
tipped_material: text(20)
is_hazardous: bool

# Where it is
easting: u32?
northing: u32?

# Complaints
complaint_stage: u8?
complaint_officer: text(24)
compensation_pence: i32?
ombudsman_case: text(16)

import ./report { between }

pub fn sample_plan(gear_id: Str, sailing: Str, landing: Str, is_training: Bool = false) -> Plan {
  Plan { vessel: "Kestrel", port: "Kodiak", gear_id, dates: between(sailing, landing), is_training }
}

// The hour of the harbor's clock from which tonight can be recorded. Recording closes a night, and
// until then an owner may still sail or come home.
pub const evening_hour = 17

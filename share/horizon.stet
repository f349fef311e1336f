// How far ahead a night can be handed in. It also limits how long a notice can be.
pub const max_days_ahead = 365

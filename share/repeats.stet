// The server refuses a repeated haul with this code, and the page then asks whether to save it.
pub const refusal_code = "repeated_haul"

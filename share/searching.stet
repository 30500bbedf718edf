// The most characters in a search of the reports. That's enough for a whole note.
pub const longest_search = 300

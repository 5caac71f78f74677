// Every limit that the scripts set on time. A reading is the time to add as many varied tokens as a
// trial has, which is a fair yardstick on a fast machine or a slow one.

// Adding does more for a text that repeats itself, and may take this many readings.
pub const max_readings_to_add = 20

// Searching may take this many readings, and this many times as long as adding the text itself.
pub const max_readings_to_search = 20

// On padding, stock phrases and a form's editions, each kind of call may take only this many.
pub const max_readings_of_stock_text = 8

// A comparison may take this many times as long as a search. So may a list, once its shared counts
// are allowed for.
pub const max_searches = 12

// Extending documents, or declaring padding, may make a call take this many times as long. So may
// an extension, against adding its whole document.
pub const max_slowdown = 3

// The inputs that users reported have no yardstick. These are their limits for a call, and their
// allowance for a list's shared counts.
pub const max_reported_time = 1s
pub const time_per_million_shared = 50ms

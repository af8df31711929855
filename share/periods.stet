// The server goes by these, and the page quotes them.

// Without a lesson, before a learning pairing is quiet.
pub const days_until_quiet = 60

// Without an answer, before an introduction is on Follow up.
pub const days_to_answer = 14

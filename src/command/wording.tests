// The wording of the notes and warnings, which many of the tests expect.

pub const jitter_note = "note: the set would be accepted if tasks with the same deadline were listed by jitter, largest first"
pub const kept_note = "note: the set would be accepted if no boundary were kept"

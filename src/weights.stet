// What it costs a repair to overrule each kind of clue. A repair's misfit is the sum of these, and
// the repair with the least misfit is made.

// A number that's wrong, blank or unreadable.
pub const wrong_number = 2

// A number that's right for UTF-8 characters and not for bytes, as many conversions leave it.
pub const counted_characters = 1

// A terminator that's missing or stray. One program writes a field's length and the next field's
// position together, so it takes both of them to weigh as much as a terminator.
pub const wrong_terminator = 2 * wrong_number

// Fields that aren't stored in the directory's order. That's rare enough that one or two wrong
// numbers mustn't be enough to move text to another tag.
pub const out_of_order = 2 * wrong_number

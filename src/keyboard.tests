// What a terminal sends for each key that the tests press. A key with two jobs has a name for each.

pub const enter = "\r"
pub const tab = "\t"
pub const escape = "\x1b"
pub const backspace = "\x7f"
pub const delete = "\x1b[3~"
pub const delete_word = "\x17"  // Ctrl-W

pub const up = "\x1b[A"
pub const down = "\x1b[B"
pub const right = "\x1b[C"
pub const left = "\x1b[D"
pub const home = "\x1b[H"
pub const end_key = "\x1b[F"
pub const page_up = "\x1b[5~"
pub const page_down = "\x1b[6~"
pub const to_row_start = "\x01"       // Ctrl-A
pub const to_row_end = "\x05"         // Ctrl-E
pub const to_next_word = "\x1b[1;5C"  // Ctrl-Right
pub const to_start = "\x1b[1;5H"      // Ctrl-Home
pub const to_end = "\x1b[1;5F"        // Ctrl-End

pub const select_left = "\x1b[1;2D"  // Shift-Left
pub const select_down = "\x1b[1;2B"  // Shift-Down
pub const select_home = "\x1b[1;2H"  // Shift-Home
pub const select_word = "\x1b[1;6C"  // Ctrl-Shift-Right

pub const cut = "\x18"            // Ctrl-X
pub const cut_paragraph = "\x0b"  // Ctrl-K
pub const copy_it = "\x03"        // Ctrl-C
pub const paste = "\x16"          // Ctrl-V
pub const undo = "\x1a"           // Ctrl-Z
pub const redo = "\x19"           // Ctrl-Y

pub const find = "\x06"          // Ctrl-F
pub const replace_with = "\x14"  // Ctrl-T
pub const replace_all = "\x01"   // Ctrl-A

pub const save = "\x13"    // Ctrl-S
pub const quit = "\x11"    // Ctrl-Q
pub const ctrl_c = "\x03"  // With no selection, this quits, or goes back from a question.

// These are answers to questions.
pub const keep = "\x0b"        // Ctrl-K
pub const discard = "\x04"     // Ctrl-D
pub const compare = "\x10"     // Ctrl-P
pub const replace_it = "\x12"  // Ctrl-R

// These mean nothing to the editor itself.
pub const ctrl_l = "\x0c"
pub const f5 = "\x1b[15~"

// The terminal's own paste comes between these.
pub const paste_start = "\x1b[200~"
pub const paste_end = "\x1b[201~"

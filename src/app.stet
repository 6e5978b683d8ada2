// The state of the editor, and what the writer can do to it. Nothing here touches the screen or the
// disk.

pub data App { name: Text, text: Text }

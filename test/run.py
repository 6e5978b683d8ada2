#!/usr/bin/env python3
"""Types into the built editor on a real terminal, kills it, and checks what it recovers.

The manuscript is longer than War and Peace, so this also checks that keys stay quick.
"""
import contextlib, fcntl, itertools, os, pty, random, re, select, struct, subprocess, termios, time

SAVE, QUIT, KEEP, REDRAW, TO_END = "\x13", "\x11", "\x0b", "\x0c", "\x1b[1;5F"
CUT, PASTE, UNDO, FIND, REPLACE, REPLACE_ALL = "\x18", "\x16", "\x1a", "\x06", "\x14", "\x01"
UP, SELECT_TO_END, CUT_PARAGRAPH, REDO = "\x1b[A", "\x1b[1;6F", "\x0b", "\x19"
DOWN, LEFT, TO_START = "\x1b[B", "\x1b[D", "\x1b[1;5H"
CURSOR_MOVE = re.compile(rb"\x1b\[\d+;\d+H")  # A space in plain text is sent as one of these.
PATIENCE = 30  # seconds


class Editor:
    def __init__(self, columns=80, rows=24, is_job=False):
        """Only a shell's job can be suspended. The shell then kills it, and exits with 148."""
        self.terminal, other_end = pty.openpty()
        fcntl.ioctl(other_end, termios.TIOCSWINSZ, struct.pack("HHHH", rows, columns, 0, 0))
        shell = ["bash", "-mc", '"$@"; code=$?; kill -9 %1 2>/dev/null; exit $code', "-"]
        self.process = subprocess.Popen(
            (shell if is_job else []) + [os.environ["PROGRAM"], "novel.txt"],
            stdin=other_end, stdout=other_end, stderr=other_end,
            env={**os.environ, "TERM": "xterm"}, start_new_session=True,
            preexec_fn=(lambda: fcntl.ioctl(0, termios.TIOCSCTTY, 0)) if is_job else None,
        )
        os.close(other_end)

    def __enter__(self):
        return self

    def __exit__(self, *_):
        self.process.kill()
        self.process.wait()
        os.close(self.terminal)

    def type(self, keys):
        os.write(self.terminal, keys.encode())

    def read(self, timeout):
        if not select.select([self.terminal], [], [], timeout)[0]:
            return b""
        return os.read(self.terminal, 1 << 16)

    def wait_for(self, pattern):
        """Only the cells that change are sent, so it asks for the whole screen when all is quiet."""
        output, deadline = b"", time.monotonic() + PATIENCE
        while not (found := re.search(pattern.encode(), CURSOR_MOVE.sub(b" ", output))):
            assert time.monotonic() < deadline, f"it didn't show {pattern}: {output[-2000:]}"
            piece = self.read(0.05)
            if not piece and output:
                self.type(REDRAW)
            output += piece or b" "
        return found

    def finish(self, keys):
        self.type(keys)
        deadline = time.monotonic() + PATIENCE
        try:
            while time.monotonic() < deadline:
                self.read(0.05)
        except OSError:  # The editor has closed its end.
            pass
        assert self.process.wait(1) == 0


def write(text):
    with open("novel.txt", "w", encoding="utf-8") as file:
        file.write(text)


def saved():
    with open("novel.txt", encoding="utf-8") as file:
        return file.read()


def prose(rng, word_count):
    words = "the sea was grey and she walked on toward a café where nobody waited".split()
    return " ".join(rng.choices(words, k=word_count)) + "."


VOCABULARY = ["".join(letters) for letters in itertools.product("bdklmprst", "aeiou", repeat=2)]
FREQUENCIES = list(itertools.accumulate(1 / rank for rank in range(1, len(VOCABULARY) + 1)))


def varied_prose(rng, word_count):
    """Two of these have about as many words in common as two paragraphs of a novel."""
    return " ".join(rng.choices(VOCABULARY, cum_weights=FREQUENCIES, k=word_count)) + "."


def timed(what, action):
    start = time.monotonic()
    action()
    seconds = time.monotonic() - start
    print(f"{what}: {seconds:.2f} s")
    return seconds


def kill_while_typing(novel, delay):
    """What comes back is a start of what was typed, and has all that the screen called safe."""
    write(novel)
    safe, more = " And then" * 10, " the lights went out" * 20
    with Editor() as editor:
        timed("open", lambda: editor.wait_for("no unsaved changes"))
        editor.type(TO_END + safe)
        timed("90 keys", lambda: editor.wait_for("90 of 90 changes"))
        editor.type(more)
        time.sleep(delay)
    assert saved() == novel

    with Editor() as editor:
        timed("recover", lambda: editor.wait_for("difference 1 of 1"))
        editor.finish("\r" + SAVE + QUIT)
    assert saved().startswith(novel + safe) and (novel + safe + more).startswith(saved())
    assert os.listdir() == ["novel.txt"]


def recover_after_rewrite(novel, rewritten, keys, expected):
    write(novel)
    with Editor() as editor:
        editor.wait_for("no unsaved changes")
        editor.type("!")
        editor.wait_for("1 of 1 change")

    write(rewritten)
    with Editor() as editor:
        timed("compare every paragraph", lambda: editor.wait_for("changed elsewhere"))
        timed("choose and save", lambda: editor.finish(keys + "\r\x12" + SAVE + QUIT))
    assert saved() == expected


def keep_after_deletion(paragraphs):
    """She only reads a file with mixed line breaks, and it's deleted before she quits."""
    write("\r\n\r\n".join(paragraphs) + "\n")
    with Editor() as editor:
        timed("open with CRs", lambda: editor.wait_for("no unsaved changes"))
        os.remove("novel.txt")
        editor.type(QUIT)
        timed("look at the file", lambda: editor.wait_for("no longer has the draft"))
        editor.finish(KEEP)

    with Editor() as editor:
        timed("recover all of it", lambda: editor.wait_for("changed elsewhere"))
        editor.finish("\r\x12" + SAVE + QUIT)
    assert saved() == "\n\n".join(paragraphs) + "\n"


def rename_on_a_small_screen(novel):
    """Each of 10,000 paragraphs has Ann once."""
    write(novel)
    with Editor(40, 8) as editor:
        def press(keys, pattern):
            editor.type(keys)
            return timed(repr(keys), lambda: editor.wait_for(pattern))

        editor.wait_for("0 of 0 changes")
        assert press(FIND + "a", f"match 1 of {novel.lower().count('a'):,}") < 1
        press("\x7fAnn" + UP, "match 10,000 of 10,000")
        assert press(REPLACE + "Beth" + REPLACE_ALL, "1 of 1 change") < 2
        assert press(UNDO, "2 of 2 changes") < 2
        press(REDO, "3 of 3 changes")

    with Editor() as editor:
        timed("recover the renaming", lambda: editor.wait_for("difference 1 of"))
        editor.finish("\r" + SAVE + QUIT)
    assert saved() == novel.replace("Ann", "Beth")


def review_after_renaming_and_moving(paragraphs):
    write("".join(paragraphs))
    with Editor() as editor:
        editor.wait_for("no unsaved changes")
        editor.type(FIND + "Ann" + REPLACE + "Beth" + REPLACE_ALL)
        editor.type(TO_START + CUT_PARAGRAPH + TO_END + PASTE)
        editor.wait_for("3 of 3 changes")

    with Editor() as editor:
        assert timed("pair every paragraph", lambda: editor.wait_for("difference 1 of 10,?001")) < 2
        editor.type(DOWN * 499)
        editor.wait_for("difference 500 of")
        editor.finish(LEFT + "\r" + SAVE + QUIT)
    chosen = [paragraph.replace("Ann", "Beth") for paragraph in paragraphs]
    chosen[499] = paragraphs[499]
    assert saved() == "".join(chosen[1:] + chosen[:1])


def kill_with_all_of_it_cut(novel):
    write(novel)
    with Editor() as editor:
        editor.wait_for("no unsaved changes")
        editor.type(SELECT_TO_END + CUT + SAVE)
        timed("cut all of it and save", lambda: editor.wait_for(" 0 words, no unsaved changes"))
    assert saved() == ""

    with Editor() as editor:
        editor.wait_for("A cut of 800,000 words is held")
        editor.finish(PASTE + SAVE + QUIT)
    assert saved() == novel and os.listdir() == ["novel.txt"]


def kill_after_cutting_each_paragraph(novel):
    """The keys come far faster than the growing cut could be written for each."""
    write(novel)
    with Editor() as editor:
        def press_for_each(key, count):
            for _ in range(100):
                editor.type(key * 100)
                editor.read(PATIENCE)
            editor.wait_for(f"{count:,} of {count:,} changes")

        editor.wait_for("no unsaved changes")
        timed("cut 10,000 paragraphs in one run", lambda: press_for_each(CUT_PARAGRAPH, 10_000))
        timed("undo each press", lambda: press_for_each(UNDO, 20_000))
        assert not os.path.exists("novel.txt.recovery/cut")
        timed("redo each press", lambda: press_for_each(REDO, 30_000))

    with Editor() as editor:
        editor.wait_for("A cut of 800,000 words is held")
        editor.finish("\r" + PASTE + SAVE + QUIT)
    assert saved() == novel and os.listdir() == ["novel.txt"]


def stay_open_at_ctrl_z():
    write("a\n")
    with Editor(is_job=True) as editor:
        editor.wait_for("no unsaved changes")
        editor.type("x" + QUIT)
        editor.wait_for("Keep it in the journal")
        editor.finish(UNDO + KEEP)

    with Editor(is_job=True) as editor:
        editor.wait_for("difference 1 of 1")
        editor.finish(LEFT + UNDO + "\r" + SAVE + QUIT)
    assert saved() == "a\n" and os.listdir() == ["novel.txt"]


def ignore_ctrl_z_at_each_end(novel):
    """Before and after the editor has the screen, it's the terminal that would suspend it."""
    write(novel)
    with Editor(is_job=True) as editor:
        deadline = time.monotonic() + PATIENCE
        while not os.path.exists("novel.txt.recovery"):
            assert time.monotonic() < deadline
        editor.type(UNDO)
        editor.wait_for("no unsaved changes")
        editor.type(QUIT)
        with contextlib.suppress(OSError):  # The editor has closed its end.
            while editor.process.poll() is None and time.monotonic() < deadline:
                editor.type(UNDO)
                editor.read(0)
        assert editor.process.wait(PATIENCE) == 0


def refuse_named_pipe():
    os.mkfifo("novel.txt")
    with Editor() as editor:
        assert editor.process.wait(PATIENCE) == 1
        assert b"isn't an ordinary file" in editor.read(PATIENCE)
    assert os.listdir() == ["novel.txt"]
    os.remove("novel.txt")


refuse_named_pipe()
stay_open_at_ctrl_z()

rng = random.Random(1)
paragraphs = [prose(rng, 70) for _ in range(10_000)]
novel = "\n\n".join(paragraphs)
ignore_ctrl_z_at_each_end(novel)
for delay in [0, 0.01, 0.05]:
    kill_while_typing(novel, delay)
same_words = "\n\n".join(prose(rng, 70) for _ in paragraphs)
recover_after_rewrite(novel, same_words, "<", same_words)
other_words = [varied_prose(rng, 70) for _ in paragraphs]
with_her_first = "\n\n".join(["!" + paragraphs[0]] + other_words[1:])
recover_after_rewrite(novel, "\n\n".join(other_words), "<\x1b[C", with_her_first)
keep_after_deletion(paragraphs)

with_ann = "\n\n".join(f"{prose(rng, 40)} Ann {prose(rng, 39)}" for _ in paragraphs)
rename_on_a_small_screen(with_ann)
kill_with_all_of_it_cut(with_ann)
kill_after_cutting_each_paragraph(with_ann)
review_after_renaming_and_moving(
    [f"{varied_prose(rng, 40)} Ann {varied_prose(rng, 39)}\n\n" for _ in paragraphs]
)

print("the same novel as one paragraph")
kill_while_typing(" ".join(paragraphs), 0.01)

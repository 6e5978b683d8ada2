# Notes

## Open questions
- **What is a paragraph?** The spec doesn't say. Here it's the text between two presses of Enter, which the editor wraps to the screen. In a file that was wrapped by hand, each line is compared by itself.
- **Do choices made in a review have to survive a crash?** Here they don't until the review is finished. Both versions of the text do, and the review starts again.

## Rules that must always hold
1. What I get back after a crash is exactly a draft that I once had. A half-written record is never part of it.
2. Once the screen says that a change is safe, no crash or power cut loses it.
3. If my file was changed elsewhere, nothing in it is replaced until I've said so.
4. A crash while I'm recovering loses nothing more.
5. A review shows me every paragraph that differs, and I get exactly the versions that I chose.
6. My file only changes when I save, and a crash leaves the old file or the new one, never a part.

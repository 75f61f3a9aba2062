# Reviews

## 2027-01-06, after the finish was added
No bug found.

What I tried, on a release build:
- A separate model that searches every throw. It agreed with every character printed for 2,000
  routines and 2,000 acts, with 0 to 35 balls, repeated patterns and many ties. For about 27,000
  finishes on those acts, it agreed on the output or on the reason for the refusal.
- The collision marks for 2,000 patterns of up to 150 throws, and every example in README.md.
- Odd finishes (signs, capitals, huge numbers, empty text, and a `--finish` that's repeated or out
  of place), and patterns with odd spaces, bad UTF-8, words or synchronous notation.
- From Rust: the extreme limits and finishes, no parts, one part used 26 times, and eight threads at
  once. The animator and its tests from before the finish still build and pass with this library.
- Saved patterns: 400 saves at once, links, bad names, damaged files and a full output device.
- Size: a routine of two 10,000-throw patterns took 1.2 s, and an act of 2.5 million beats with a
  finish took 0.5 s and 24 MB.

For the owner to decide. None of these breaks a written rule:
1. A forgotten highest throw can silently drop the first part. `act 531 3 51` takes 531 as the
   limit, and plans 3 into 51 with exit 0. Should a limit far above 35 be refused? The ticket's own
   cases use 40.
2. A saved file that's damaged outside the animator can give another pattern with no warning. With
   531's file cut to its first byte, `check @a` prints `5: 5 balls, highest throw 5`. `list` doesn't
   check what it shows, so it lists an empty file, or 532, with exit 0.
3. A finish can be refused because of a ball that the diagram doesn't show. `act 5 5:1 5:1
   --finish 1` says that another ball is due on beat 4, though the act's two throws land on beats 6
   and 7. This is an open question in NOTES.md.
4. `act 5 3 3 --finish 7` is refused as above the limit, though the ticket allows 1 to 35. This is
   the other open question there.
5. Whether a finish is allowed depends on how the last pattern is written. `act 9 3 045 --finish 5`
   is refused for an empty hand, while the same pattern written as 450 or 504 gets its finish. The
   message doesn't suggest that.

## 2027-01-06, a second review of the same code
One small bug, in the animator's exit code. I found no wrong routine or act, and no lost pattern.

**The animator exits with 0 when it can't print to an output that's open only for reading.**
- Input: `touch cues.txt; animator act 5 3 51 1<cues.txt`. A script does the same if it forgets the
  "w" in Python's `stdout=open("cues.txt")`.
- The right answer: exit 1, since NOTES.md says that it exits with 1 when it "can't print its
  answer". It does that for a full device, and `/bin/echo` does it for this output.
- What it did: it printed nothing, gave no message and exited with 0, so the script would take an
  old cue sheet for the new one. `check`, `routine`, `save` and `list` exit with 0 too. So does
  `check 3 >&-`, with no output at all.

What else I tried, on a release build:
- A Rust host that keeps running: a million rounds of plans and refusals, 40,000 short threads, and
  two million patterns dropped on another thread. Memory stayed level. Also three million patterns
  kept at once (about 1 KB each), 500 threads sharing parts, a 16 KB stack, and calls as a thread
  ends. A five-second plan didn't hold up another thread that used the same pattern.
- Throws, acts and refusals built by hand with values out of range. Each gave an error, and no panic.
- The crate moved to another folder, linked into a shared library, and called across a fork.
- 300 acts of 2 to 8 patterns with up to 130 throws each. A separate model agreed on the total beats
  and on every exit and entry.
- 300 routines fed back in as patterns. Each was accepted, and joined both of its own patterns with
  no extra throws. Rotating or doubling a pattern changed no transition's length, and raising the
  limit changed nothing.
- 17,000 runs of `list` during 87,000 saves, on a disk and in memory, with 5 and 3,000 names. No
  pattern was missing, repeated or half written.
- Saving a name from itself, the longest name, a folder in a saved file's place, Windows line ends,
  look-alike digits, and the animator's own output given back as a pattern.
- Size: patterns 24 throws apart kept to about README.md's times. An act of 26 patterns of 10,000
  throws took 17 s, and one of 26 million beats took 7 s and 205 MB.

For the owner to decide, besides the five points above:
6. A saved file with two lines is read as one pattern, as a line break counts as a space. If she
   edits one by hand to hold 531 and then 441, `check` answers for 531441 with no warning, and
   `list` shows 441 on a line with no name. This is close to point 2.
7. Saving over a pattern resets its file's permissions. A file that she had made private (600) came
   back readable by everyone (644).

# Reviews

## 2027-01-06, after the finish was added
No bug found.

What I tried, on a release build:
- A separate model that searches every throw. It agreed with every character printed for 2,000
  routines and 2,000 acts, with 0 to 35 balls, repeated patterns and many ties. For about 27,000
  finishes on those acts, it agreed on the output or on the reason for the refusal.
- The collision marks for 2,000 patterns of up to 150 throws, and every example in README.md.
- Odd finishes (signs, capitals, huge numbers, empty text, and a `--finish` that's repeated or out
  of place), and patterns with odd spaces, bad UTF-8, words or synchronous notation.
- From Rust: the extreme limits and finishes, no parts, one part used 26 times, and eight threads at
  once. The animator and its tests from before the finish still build and pass with this library.
- Saved patterns: 400 saves at once, links, bad names, damaged files and a full output device.
- Size: a routine of two 10,000-throw patterns took 1.2 s, and an act of 2.5 million beats with a
  finish took 0.5 s and 24 MB.

For the owner to decide. None of these breaks a written rule:
1. A forgotten highest throw can silently drop the first part. `act 531 3 51` takes 531 as the
   limit, and plans 3 into 51 with exit 0. Should a limit far above 35 be refused? The ticket's own
   cases use 40.
2. A saved file that's damaged outside the animator can give another pattern with no warning. With
   531's file cut to its first byte, `check @a` prints `5: 5 balls, highest throw 5`. `list` doesn't
   check what it shows, so it lists an empty file, or 532, with exit 0.
3. A finish can be refused because of a ball that the diagram doesn't show. `act 5 5:1 5:1
   --finish 1` says that another ball is due on beat 4, though the act's two throws land on beats 6
   and 7. This is an open question in NOTES.md.
4. `act 5 3 3 --finish 7` is refused as above the limit, though the ticket allows 1 to 35. This is
   the other open question there.
5. Whether a finish is allowed depends on how the last pattern is written. `act 9 3 045 --finish 5`
   is refused for an empty hand, while the same pattern written as 450 or 504 gets its finish. The
   message doesn't suggest that.

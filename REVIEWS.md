# Reviews

The bugs in these two reviews have since been fixed, but for the enlargement's missing figure. The owner
kept that as a limit, and README.md gives it with the others.

## 2027-01-07, second review, at b7096e2

I looked mostly at the sheet as it appears in a browser. Two small bugs, both in the drawing. The code
hasn't changed since the first review, below, so its three bugs are still open.

### Bugs, worst first

1. **Lions cover the stage's measurements, and can make a beat's label unreadable.**

       echo 'repeat 2 { repeat 5 { leap 3 } wheel right }' | tmp/main -o sheet.svg

   Each figure should be readable or left out, since NOTES.md says that "a figure that has no room is
   left out". The lion of beat 12 is painted over two of the far row's `1.5 m`, and of one only the `m`
   shows. What's left can also be false:

       echo 'leap, leap, leap 3, leap, step, wheel right, rear, leap 3, leap, leap, step, leap, step,
         wheel right, step, turn left, turn left, rear, wheel left, wheel left' | tmp/main -o sheet.svg

   Here a gap of 1.0 m reads `0 m`. The label `beat 18` is also written on the other lion's leg, where
   it can't be read, though NOTES.md gives each lion "room for a lion and its label". In 20 of 900
   random dances, at least half of some figure or label was under or on a lion.

2. **The enlargement can measure only the lesser leaps.**

       echo 'wheel right, repeat 60 { leap 2, leap 3 }' | tmp/main -o sheet.svg

   It should measure a `leap 3`. NOTES.md says that it shows the beats around the longest leap, and is
   drawn only "with room to measure any leap". It has three figures of `1.0 m`, and none for its three
   leaps of 1.5 m, though both its lions are making one. In 4 of 96 enlargements, the longest leap had
   no figure. If "a figure that has no room is left out" is meant to allow this, the first rule is wrong.

### For the owner to decide

- A contest's sheet can give rivals the same name. `submissions/ann/routine.lion` and
  `submissions/bo/routine.lion` are both `submission...outine.lion` in its standings, and `李明.lion`
  and `王芳.lion` are both `??.lion`, even in the title. NOTES.md allows both, but the ring then doesn't
  say who won. The printed standings are right.
- In the first close-up of `wheel left, leap 3`, the dancers are drawn in a heap, with the tail's face
  in the head's lap. The lion faces left while its arrow goes right. SPEC.md asks for skilled athletes,
  and `wheel right` is clear.
- The plan is captioned "landings per pole", but has no numbers for `repeat 7 { leap 3 }`, which is too
  wide, or on a pole with 100 landings, as in `turn left repeat 200 { leap 4, turn left, turn left }`.
  It looks deliberate, but neither README.md nor NOTES.md says so.

### What else I tried

- In Chromium, I checked about 1,900 sheets for writing under or on a lion, and looked at 15.
- On 900 of them, each close-up's caption had the true moves, the longest leap had a close-up, and any
  enlargement included it. All of 136 long strips, at many slopes, had an enlargement.
- A routine from a terminal, a socket, a slow non-blocking pipe and a file that's partly read already.
- `-o` to a named pipe, a dangling link, `/dev/stdout`, a name of 255 bytes and a file of mode 600.
- Four runs saving to one file at once, and 75 runs sent a signal near their end. The file was always
  the old one or a whole sheet. One SIGTERM left a hidden `.saving~` file beside it.
- A contest with 3,000 winners and a limit of 64 open files, and names with characters that XML forbids.

## 2027-01-07, at 8b570c7

Three bugs, all small or rare. I found no wrong score, wrong standing or panic.

### Bugs, worst first

1. **`-o` saves over a long routine that's given as a here-string.** In bash 5.2:

       yes 'leap 3  # a bold one' | head -n 3200 > r      # 67,200 bytes
       tmp/main -o r <<< "$(cat r)"

   It should exit with 2 and keep `r`. NOTES.md says that `-o` never saves the drawing over the routine,
   and this is neither of the two exceptions in README.md. The program replaced `r` with the drawing,
   and exited with 0. With 3,000 lines, the same command is refused.

2. **The stage can leave out the longest leap, and ink lesser beats.**

       echo 'repeat 8 { leap 2 } turn right, leap 3' | tmp/main -o sheet.svg

   The stage should have a lion at beat 10, the only `leap 3`. NOTES.md says that its lions are at the
   boldest beats, and that longer leaps are bolder. The program inked beats 2 and 7, both a `leap 2`,
   and beat 10 got only a close-up. Likewise `leap 3, leap 3, turn left, leap 4` inks just a `leap 3`,
   and `rear, turn right, leap 3` just the rear. In about 6% of 10,000 short random dances, neither
   dancer of any lion on the stage was making the boldest move. If the owner likes these pictures, then
   it's the rule that's wrong.

3. **A repeat's count above 9,223,372,036,854,775,807 is called missing.**

       echo 'repeat 10000000000000000000 { leap, turn left }' | tmp/main

   It should stop at beat 5, with a drawing and exit code 1, as it does with a count of
   9000000000000000000. README.md says that an impossible move ends the dance as usual "however large
   the counts are", and NOTES.md asks only for a count of at least 1. The program said "`repeat` needs
   a count", drew nothing and exited with 2.

### For the owner to decide

These look deliberate, but each damaged a routine when I tried it, and exited with 0.
- `tmp/main r > r` replaces the routine with the drawing of an empty one, and `tmp/main r >> r` adds
  the drawing to its end. README.md names both.
- `sed s/lep/leap/ r | tmp/main -o r` replaces a routine that has a mistake, as README.md says. So does
  a contest, if that answer is altered in a pipe.
- `-o` replaces a routine that the run doesn't read. So if the sheet's name is forgotten, as in
  `tmp/main --against c.lion -o ann.lion bo.lion`, Ann's answer is lost and Bo wins alone. Should `-o`
  always refuse a file that reads as a routine, as it does after a pipe?

### What else I tried

- The 24 given cases pass.
- About 4,000 random routines agreed with my own model in score, message and exit code: without
  `--poles`, on just enough poles, on one fewer and on a random number. On just enough, the sheet was
  the same, byte for byte.
- 1,500 random contests, with ties and fallen answers, agreed with the model in places, order and winners.
- On their sheets, and on those of 5,000 dances of up to thousands of moves, no writing overlapped or
  left the page. I looked at seven sheets in Chromium, with the key's margin and `ann (1).lion`.
- Odd values of `--poles`, its two limits, and running out on the 10,000th and 10,001st moves.
- Odd text: line ends, byte order marks, control characters, routines cut short, and the program's own
  SVG. File names with markup, bytes that aren't UTF-8, or 250 letters all gave well-formed sheets.
- `-o` through links, `..` and open descriptors, a write that fails halfway, and closed or full streams.
- The longest dances, 1,000 of them in a contest, and repeats nested 100,000 deep cost about what
  README.md says. An 18 MB routine took 0.6 s and 290 MB.

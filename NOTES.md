# Notes

## Open questions
None.

## Rules that must always hold
1. Every landing has a pole, and a pole stands only where somebody has landed.
2. No pole holds both dancers at once.
3. The dancers are never farther apart than the costume allows.
4. The tail performs each move one beat after the head, and never skips one.
5. Within the limit on moves, a move is refused only if it's impossible. The dance ends there, and the
   margin says why.
6. The score counts each leap once and each pole once, however often the pole is used.
7. No routine makes the lion dance more than 10,000 moves. One is refused as too long only if it would,
   and then it writes nothing but its message, which for an answer is its line of the standings.
8. With `--poles N`, no more than N poles ever stand, even after the tail's last beat. A routine that
   fits on them gives the same sheet, score and exit code as it does without the option.
9. A contest's winners are exactly the placed answers with the fewest poles, if that's fewer than the
   challenge's.
10. Each routine in a contest scores as it does alone, and the answers' order changes nobody's place.
11. `-o` never replaces a routine. That's any file in the contest, even one that's out, and any file
    that reads as a routine and isn't blank, whether or not the run reads it.
12. If the head dances any leap or rear, the stage has a lion on a beat when it makes the boldest.
13. No writing is under or on a lion, in any picture.

## Other rules

### A routine and its dance
- Words may be in either case, and a line ends at LF, CR LF or CR.
- A leap is from 2 to 4,294,967,295 squares, and a repeat needs something to repeat. Anything else is a
  mistake in the text, and gives no drawing.
- An empty routine draws the lion standing on its first two poles.
- Both of a dancer's feet land on one pole.
- The costume's stretch is measured across the floor, from pole to pole. All poles are equally tall.
- The tail finishes its move when the head's next one is refused. The sheet shows the routine as if
  it had ended there, with the refused move in red.
- A move that needs too many poles is refused on the head's beat, even if only the tail would lack one.
  Its red cross is at the head's landing, or at the tail's if the head's has a pole.

### The command
- If `--poles`, `--against` or `-o` is given twice, only the last one is read.
- The same routine always gives the same file.
- `-o` keeps a file of comments alone, and a routine that's too long, like any other routine. If the
  long one is also being danced, the message is that it's too long, since there's no drawing to save.
- A file that `-o` can't read might be a routine, so it's kept, and the exit code is 3.

### The stage
- Of the beats with the head's boldest move, the stage inks the one whose dancers are best seen, from
  the side that suits it. Its other lions are at bold beats that are well seen.
- Each lion has its label on a patch of clean paper, above its horn or a little to one side. A lion is
  left out if there's no room for it and its label, but never the one with the boldest move.
- Beat 0 is inked or given a close-up only if no move is danced.
- Only the head's leaps are measured. A measurement is left out whole if its number has no place that's
  clear of lions, other writing and the red cross.
- A strip's boldest stretch is the beats around its longest leap, and of equals, the boldest in all.
  The enlargement shows only those beats' poles, and a dashed line marks them on the whole dance.
- For an enlargement, a level strip moves to the top of the stage, and any other keeps its place and
  gives up a corner. There's none unless it's at least 1.5 times as large, and any leap's gap is wide
  enough for a number. The number may still be crowded out, even the longest leap's.

### The close-ups
- A beat on which the dancers only turn or hold still gets one only if the dance has no other kind.
- Where one dancer would hide the other's face, the poles are drawn farther apart than the lion's size
  suggests. The measurement is still true.
- The lion faces right, except where a cross is on its left and so is seen from that side. It faces the
  way that it leaps or wheels, unless a wheel takes the head back toward the leaping tail.
- A cross is clear of the lion, unless it's on the tail's own pole.

### The rest of the sheet
- Whichever way the lion travels, both dancers' legs come out from beneath the cloth.
- The tail dancer's hands grip the head dancer's sash, by its band or its loose ends, when he can
  reach it. Otherwise they grip the hem on the cloth's far side, and pull it to them. His arms keep
  their length.
- On the plan, the opening pose counts as a landing, and turning or rearing doesn't. A pole with two
  landings or more is gold. The head's opening pole is boxed, and the tail's is ringed in blue.
- The plan's key is at least a square of the paper above the page's bottom edge.
- The margin copies out 15 rows of the routine and 50 strokes of each tally, and says if there's more.
- A refused leap of more than 6 squares is drawn as 6, but its caption and any measurement are true.
- Past 10,000 poles or arcs, those that fall on the same pixel are drawn once. A vast dance isn't
  drawn any more coarsely than that, and its score is exact.

### A contest
- In a tie the challenge is listed first, and then the answers in the order given. Answers that are
  out are in the order given too. A file that's named twice is entered twice.
- An answer that's out shows the message that it gives alone, or else just the measures that differ.
- A fault that stops a contest gives one message. If it's the challenge that falls, its score isn't
  printed.
- If the standings can't be printed, the exit code is 3, and a sheet that was saved stays.
- Names are printed as typed. Control characters, direction marks and bytes that aren't UTF-8 are
  escaped, as they are in messages.
- On the sheet, the winners are ringed in red, and the two plans are at one scale.
- On the sheet, a long name loses its middle, and a character that the pencil lacks becomes `?`. The
  pencil has round brackets, for names such as `ann (1).lion`.

# Notes

## Open questions
None.

## Rules that must always hold
1. Every landing has a pole, and a pole stands only where somebody has landed.
2. No pole holds both dancers at once.
3. The dancers are never farther apart than the costume allows.
4. The tail performs each move one beat after the head, and never skips one.
5. Within the limit on moves, a move is refused only if it's impossible. The dance ends there, and the
   margin says why.
6. The score counts each leap once and each pole once, however often the pole is used.
7. No routine makes the lion dance more than 10,000 moves, and none is refused as too long unless it
   would.
8. The limit on moves changes nothing for a routine that's within it.
9. A routine that's refused as too long writes nothing but its message. As an answer in a contest,
   that message is its line of the standings.
10. A contest's winners are exactly the placed answers with the fewest poles, if that's fewer than
    the challenge's.
11. Each routine in a contest scores as it does alone, and the answers' order changes nobody's place.
12. `-o` never overwrites any routine in a contest, even one that's out.
13. With `--poles N`, no more than N poles ever stand, even after the tail's last beat.
14. A routine that fits on N poles gives the same sheet, score and exit code as it does without
    `--poles`.
15. `-o` never replaces a file that reads as a routine and isn't blank, whether or not the run reads it.
16. If the head dances any leap or rear, the stage has a lion on a beat when it makes the boldest.
17. No writing is under or on a lion, in any picture.

## Other rules
- The same daring is the same number of leaps, number of different gaps and total length.
- Both of a dancer's feet land on one pole.
- The tail finishes its move when the head's next one is refused. The sheet shows the routine as if
  it had ended there, with the refused move in red.
- With `--poles`, a move needs the poles for both dancers' landings. If there are too few, it's refused
  on the head's beat, even if only the tail would lack one. So a dance can stop with one pole unused.
- The red cross for such a move is where no pole stands: at the head's landing, or at the tail's if the
  head's has a pole.
- If `--poles` is given twice, only the last one is read.
- The costume's stretch is measured across the floor, from pole to pole. All poles are equally tall.
- A leap is from 2 to 4,294,967,295 squares, and a repeat needs a count of at least 1 and something
  to repeat. Anything else is a mistake in the text, and gives no drawing.
- A count may have any number of digits. The margin shows one above 9,223,372,036,854,775,807 as its
  first 18 digits and `...`.
- A line ends at LF, CR LF or CR.
- Words may be in either case. An empty routine draws the lion standing on its first two poles.
- The same routine always gives the same file.
- A file of comments alone reads as a routine, and isn't blank.
- A file that `-o` can't read might be a routine, so it's kept, and the exit code is 3.
- A file whose routine is too long is still a routine, and `-o` protects it. If that's also the
  routine being danced, the message is that it's too long, since there's no drawing to save.
- Longer leaps are bolder, and a rear comes between a leap of 2 and a leap of 3. Of the beats with the
  head's boldest move, the stage inks the one whose dancers are best seen, from the side that suits it.
- The stage has up to four more lions, at bold beats that are well seen and have room for a lion and
  its label. Up to three beats get a close-up.
- Beat 0 is inked or given a close-up only if no move is danced. A beat on which the dancers only turn
  or hold still gets a close-up only if the dance has no other kind.
- In a close-up, neither dancer hides the other's face. Where they'd be too near, the poles are drawn
  farther apart than the lion's size suggests. Its measurement is still true.
- A close-up's lion faces right, except where a cross is on its left and so is seen from that side. It
  faces the way that it leaps or wheels, unless a wheel takes the head back toward the leaping tail.
- A close-up's cross is clear of the lion, unless it's on the tail's own pole.
- A dance that's a thin strip also has its boldest stretch enlarged, in the room that it leaves on the
  stage. That's the beats around its longest leap, and of equals, the boldest in all. The enlargement
  shows only those beats' poles, and a dashed line marks them on the whole dance.
- A level strip moves to the top of the stage, and any other keeps its place and gives up a corner.
  There's no enlargement unless it's at least 1.5 times as large, and any leap's gap is wide enough for
  a figure. The figure may still be crowded out, even the longest leap's.
- Whichever way the lion travels, both dancers' legs come out from beneath the cloth.
- The tail dancer's hands grip the head dancer's sash, by its band or its loose ends, when he can
  reach it. Otherwise they grip the hem on the cloth's far side, and pull it to them. His arms keep
  their length.
- Each lion on the stage has its label, on a patch of clean paper above its horn or a little to one
  side. If there's no such place, the lion is left out, but never the one with the boldest move.
- Only the head's leaps are measured. A measurement is left out whole if its figure has no place that's
  clear of lions, other writing and the red cross.
- On the plan, the opening pose counts as a landing, and turning or rearing doesn't. A pole with two
  landings or more is gold. The head's opening pole is boxed, and the tail's is ringed in blue.
- The plan's key is at least a square of the paper above the page's bottom edge.
- The margin copies out 15 rows of the routine and 50 strokes of each tally, and says if there's more.
- A refused leap of more than 6 squares is drawn as 6, but its caption and any measurement are true.
- Past 10,000 poles or arcs, those that fall on the same pixel are drawn once. A vast dance isn't
  drawn any more coarsely than that, and its score is exact.

## Other rules of a contest
- An answer is placed if it's danced to its end with exactly the challenge's daring. The challenge is
  placed too. A place is one more than the number of placed routines with fewer poles.
- In a tie the challenge is listed first, and then the answers in the order given. Answers that are
  out come last, in the order given. A file that's named twice is entered twice.
- An answer that's out shows the message that it gives alone, or else just the measures that differ.
- The first of these stops a contest, with one message, no standings and no sheet: no answer, a `-` or
  a file that can't be read; a challenge that can't be danced to its end, whose score isn't printed; a
  challenge without leaps; an `-o` that would overwrite a routine; a sheet that can't be written.
- If the standings can't be printed, the exit code is 3, and a sheet that was saved stays.
- If `--against` is given twice, the last one counts, as with `-o`.
- Names are printed as typed. Control characters, direction marks and bytes that aren't UTF-8 are
  escaped, as they are in messages.
- The sheet is drawn only with `-o`. It's the study of the first routine in the standings, with the
  first eight standings and the winners ringed in red. If an answer won, the challenge's plan is
  beside its plan, at one scale.
- On the sheet, a long name loses its middle, and a character that the pencil lacks becomes `?`. It
  has round brackets, for names such as `ann (1).lion`.

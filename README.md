# Fewest Poles Wins

Fewest Poles Wins is a drawing game. You write a lion dance for two dancers, and a pole rises wherever
one of them lands. The program draws the dance as a motion study on squared paper, and scores it. The
best routines fit the most daring onto the fewest poles.

In this routine the lion rears, and then leaps three times. From this folder, build the program and
dance it:

    stet build
    echo 'rear, repeat 3 { leap }' | tmp/main -o tmp/mine.svg

The program prints the score:

    3 leaps over 3 different gaps, 3.0 m in all, on 5 poles

It also saves the drawing, which is called the sheet. Open `tmp/mine.svg` in a browser to see it.

## The words

A routine is written in six words.

| Word | What the dancer does |
|-|-|
| `step` | goes one square ahead. A square is 0.5 m |
| `leap N` | flies N squares ahead, or 2 if N is left out |
| `turn left`, `turn right` | makes a quarter turn on the same pole, so the lion can travel sideways or back |
| `wheel left`, `wheel right` | hops a quarter circle round the lion's middle, so the whole lion comes about |
| `rear` | rises on one leg |
| `repeat N { … }` | dances the words inside N times. N is at least 1, and may have any number of digits. Repeats can nest |

Spaces, commas or new lines separate the words, and `#` begins a comment.

The head starts two squares in front of the tail. Each move takes a beat, and the tail performs it
one beat after the head. So `leap 2` brings the tail down on the pole that the head just left, while
`leap 3` raises a pole for each of them. A turn is free, and a wheel can cost two poles.

A move is impossible if it would:
- part the dancers by more than the costume's 2.5 m. The longest leap is 3 ahead, or 4 sideways.
- land the head on the tail's pole, as `leap 2` does backward.
- carry the head back over the tail, as a longer leap does backward.

An impossible move ends the dance there. You still get the score and the sheet, with a note that says
why the dance stopped.

A routine's daring is its number of leaps, its number of different gaps and the leaps' total length.
A gap is a pair of poles that the head leapt between, in either direction. To beat a friend, match
their daring on fewer poles.

## Dancing a routine

Name the routine's file, or else give the routine on standard input. There are three samples to try:

    tmp/main routines/forest.lion -o tmp/forest.svg     # 8 leaps on 24 poles
    tmp/main routines/thrifty.lion -o tmp/thrifty.svg   # the same daring on 11
    tmp/main routines/too-far.lion -o tmp/too-far.svg   # stops at an impossible leap

The sheet is an SVG. Without `-o`, it goes to standard output. The score goes to standard error.

| Exit code | What it means |
|-|-|
| 0 | The routine was danced to its end. |
| 1 | A move was impossible. There's still a score and a sheet. |
| 2 | The routine can't be read or is too long, or `-o` would overwrite a routine. |
| 3 | The sheet can't be written. |

## The sheet

The large picture is the stage. It shows every pole and flight, with up to five lions, and each lion
has a label with its beat. If the head dances any leap or rear, one of the lions is on a beat when it
makes the boldest. Longer leaps are bolder, and a rear comes between a leap of 2 and a leap of 3. If
the dance is a thin strip, its boldest stretch is enlarged in the room that's left, if there's enough.

Below the stage, a plan shows the poles from above, with the landings on each. Up to three close-ups
show single beats, and in them neither dancer hides the other's face. The margin copies out the
routine, and circles its leaps over its poles. No writing is under or on a lion.

Some things don't always fit:
- A number without room is left out, even on the plan or in the enlargement. That goes for a
  measurement, and for a pole's count of landings on a wide plan or from 100 up.
- The margin cuts a count above 9,223,372,036,854,775,807 to its first 18 digits, and ends it with
  `...`.
- Long names, or those with letters that the pencil lacks, can look alike on a contest's sheet. The
  printed standings give them in full.

## The poles that you have

`--poles N` gives the dance N poles at most, counting the opening two. A move is then also impossible
if it would need more, and it ends the drawing as any impossible move does. For example,

    tmp/main routines/forest.lion --poles 10 -o tmp/ten.svg

stops in the middle of the routine, and prints:

    3 leaps over 3 different gaps, 4.5 m in all, on 10 poles
    poles: line 4: Beat 6: wheel left would need more than 10 poles.

Turning, rearing and landing on a standing pole are free. The tail can't skip a move, so a move needs
the poles for both dancers, and one that needs two is refused when there's only one left. If a move is
also impossible in another way, that's the reason given. A routine that fits on N poles gives the same
sheet, score and exit code as it does without the option.

N is a whole number from 2 to 4,294,967,295, typed without commas. Anything else exits with 2 and
writes only a message, and so does `--poles` with `--against`.

## A contest

`--against` names a challenge, and judges each of the other routines as an answer to it. For example,

    tmp/main --against routines/forest.lion routines/thrifty.lion routines/too-far.lion -o tmp/won.svg

prints the standings on standard output:

    to beat: 8 leaps over 8 different gaps, 12.0 m in all, on 24 poles
    1. routines/thrifty.lion: 11 poles
    2. routines/forest.lion: 24 poles (the challenge)
    out. routines/too-far.lion: line 3: Beat 4: leap 4 would put the dancers 3.0 m apart, and the costume allows 2.5 m.
    winner: routines/thrifty.lion

An answer is placed if it's danced to its end with the challenge's daring, no more and no less. Any
other is out, and its line says why. Routines with as many poles share a place. The answers with the
fewest win, if that's fewer than the challenge's, and otherwise the challenge stands.

A contest is drawn only with `-o`. The sheet is the study of the first routine in the standings, on a
longer page. It adds the first eight standings and, if an answer won, the challenge's plan beside
that answer's.

The exit code is 0 whoever wins. The first of these stops a contest, with no standings and no sheet:

| Fault | Exit code |
|-|-|
| there's no answer, a file is given as `-`, or a file can't be read | 2 |
| the challenge can't be danced to its end | 1 or 2, as it gives alone |
| the challenge has no leap | 2 |
| `-o` would overwrite a routine, in the contest or not | 2 |
| the sheet can't be written | 3 |

A routine can still come through a pipe that has a name, such as `/dev/stdin`.

## What `-o` won't replace

`-o` refuses any file that reads as a routine and isn't blank, whether or not this run reads it. It
also refuses any file that the run reads by name. If a contest's routine comes through a pipe, `-o`
refuses a file that has just the bytes that were piped, unless it's blank.

That leaves two things unprotected:
- `-o` may replace a file with a mistake in it, unless the run reads that file by name. So
  `sed s/lep/leap/ r | tmp/main -o r` replaces `r`.
- The shell's `>` and `>>` aren't checked. `tmp/main r > r` empties the routine before the program
  starts, and `tmp/main r >> r` adds the drawing to its end.

## The limit on moves

A dance may have 10,000 moves at most. They're the head's moves, with repeats written out, so turns
and rears count and the tail's last beat doesn't. If the first 10,000 are all possible and there's
another, the whole routine is refused, with no score and no drawing. An impossible move among them
ends the dance as usual, however large the counts are. A mistake in the text is reported first.

The longest dances cost about this much:

| 10,000 moves | Time | Memory | File |
|-|-|-|-|
| leaps in a row, on 20,002 poles | 0.1 s | 25 MB | 6 MB |
| rows of leaps that cover an area, on about as many | under 1 s | 140 MB | 45 MB |

In a contest, the limit is for each routine. Judging 1,000 of the longest takes about 1.5 s, and a
sheet with two that cover an area takes under 1 s and 170 MB, for a file of 50 MB.

The routine's text has no limit, and is read whole. Repeats nested 100,000 deep can take several
seconds. `-o` reads a file whole before it replaces it, which takes 0.1 s and 130 MB for the largest
sheet.

## What is proved, and what is only tested

The rules of the dance, its score and a contest's ranking are proved, so they hold for every routine.
Reading the text, wording the messages and drawing the sheet are only tested, on chosen and generated
routines. `stet prove` checks the proofs, and `stet test --scripts` runs the tests.

**These rules are proved,** from the routine's words as they were read, to the dance and its score:
- The head starts two squares in front of the tail, and both face ahead.
- The head dances the routine's moves in order, as if each repeat were written out. The tail performs
  each of them on the next beat, including the last.
- Each move takes a dancer where the table of words says.
- Every landing has a pole, and every pole has had a landing.
- At the end of every beat, the dancers are on different poles, at most 2.5 m apart.
- With poles enough, the only impossible moves are a leap of more than 3 ahead, a leap of more than 4
  sideways, and any leap backward.
- With N poles, a move is also impossible exactly when the routine, up to and including that move,
  needs more than N. The poles are blamed only if nothing else is wrong with the move.
- Given N poles, no more than N ever stand.
- A routine that scores N poles or fewer has the same beats, score and impossible move, if any, when
  it's given N. That its sheet and its exit code are the same too is only tested.
- No dance has more than 10,000 moves. A routine is refused as too long exactly when its first 10,000
  moves are possible and it has another.
- Any other routine's dance stops at its first impossible move, or else runs to the routine's end.
- The refused move changes nothing. The dance records truly which word it was, its beat, why it's
  impossible, where the head would have landed and where the tail stood.
- The score truly counts the head's leaps, their total length in squares, their different gaps and the
  poles.

**These rules of a contest are proved,** from each routine's score, or the fact that it stopped, to the
standings:
- Each routine is listed once. It's placed exactly when it finished with the challenge's leaps, gaps
  and length.
- A place is one more than the number of placed routines with fewer poles. Better places are listed
  first, and those that are out last.
- The winners are exactly the placed answers with the fewest poles, if that's fewer than the
  challenge's.
- The answers' order changes nobody's place, and not who wins.

The rest of a contest is only tested: that each routine gets the score or the message that it gives
alone, the order within a tie and among those that are out, and the printed lines.

**These rules are proved only in part:**
- `-o` doesn't replace a routine. It's proved that if `-o` finds an ordinary file there, it saves over
  it only after reading it, and judging that it holds no routine. That judgement is only tested, and so
  is recognising the run's own files.
- A lone routine that's too long writes only its message. It's proved that it gets no drawing, and the
  rest is only tested.
- The lion is inked at its boldest beats. It's proved only that a longer leap ranks as bolder, with a
  rear between a leap of 2 and one of 3. Choosing the beats to ink or enlarge is only tested, and so
  is the rule that the stage inks the head's boldest leap or rear.

A count above 9,223,372,036,854,775,807 is read as its first 18 digits, which is still far more rounds
than any dance reaches. The proofs start from that count, so the cut is only tested.

No proof covers reading text, writing it or drawing. The proofs are about runs that finish, so they
don't rule out a crash or running out of memory.

**The rest is only tested.** That covers reading a routine's text, reading `--poles` and handing it to
the dance, turning squares into metres, the wording of the score and the notes, the line numbers in
messages, the exit codes, and the whole drawing. The tests read the SVG back, and compare it with a
separate model of the dance, on about 70 fixed routines and on generated ones. They check that:
- on the stage, in its enlargement and in the close-ups, each pole, arc, dancer, measurement and red
  cross is where the dance put it, to within a pixel, and each label is true.
- the plan has each pole's landings, gold on just those with two or more, and the opening poles marked.
- a contest's sheet has the true standings, rings round just the winners, and both plans at one scale.
- the margin has the true score and note, and only the refused move of the routine is red.
- the pictures and all the writing stay on the page, no picture runs into another or into the margin,
  and no writing overlaps other writing.
- no writing touches a lion's paint, and no pole, pencilled arc or cross is drawn over a lion's label.
- the stage inks the head's boldest leap or rear.

Other tests draw the lion in every figure that a routine can give it, and check that the legs come out
from beneath the cloth, and that the tail dancer grips the sash or the hem without stretching his arms.
Others draw the close-up of each pair of moves, and of each kind of refused move, and check that neither
dancer hides the other's face, and that the writing and the cross are clear of the lion.

Past 10,000 poles, the tests cover the thinning and the sizes of three files, and not
where the marks are. The rest of the lion's looks, and the letters' shapes, were only checked by eye.

**A few things are checked as the program runs.** It checks that each letter on the sheet has a shape,
that each coordinate is finite, and any index or sum that the compiler couldn't prove safe.
A failure there stops the program.

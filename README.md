# Fewest Poles Wins

Write a lion dance in six words, and get a motion study of it on squared paper, as an SVG. A pole
rises wherever a dancer lands, and the best routines need the fewest.

    stet build                                          # writes tmp/main
    tmp/main routines/forest.lion -o tmp/forest.svg     # 8 leaps on 24 poles
    tmp/main routines/thrifty.lion -o tmp/thrifty.svg   # the same daring on 11
    tmp/main routines/too-far.lion -o tmp/too-far.svg   # stops at an impossible leap
    echo 'rear, repeat 3 { leap }' | tmp/main > tmp/mine.svg

The score goes to standard error. The exit code is 1 after an impossible move, which still gives a
drawing, 2 if the routine can't be read, and 3 if the drawing can't be written.

## The words

| Word | What the dancer does |
|-|-|
| `step` | goes one square ahead. A square is 0.5 m |
| `leap N` | flies N squares ahead, or 2 if N is left out |
| `turn left`, `turn right` | makes a quarter turn on the same pole, so the lion can travel sideways or back |
| `wheel left`, `wheel right` | hops a quarter circle round the lion's middle, so the whole lion comes about |
| `rear` | rises on one leg |
| `repeat N { … }` | dances the words inside N times. Repeats can nest |

Spaces, commas or new lines separate the words, and `#` begins a comment.

The head starts two squares in front of the tail. Each move takes a beat, and the tail performs it
one beat after the head. So `leap 2` brings the tail down on the pole that the head just left, while
`leap 3` raises a pole for each of them. A turn is free, and a wheel can cost two poles.

A move is impossible if it would:
- part the dancers by more than the costume's 2.5 m. The longest leap is 3 ahead, or 4 sideways.
- land the head on the tail's pole, as `leap 2` does backward.
- carry the head back over the tail, as a longer leap does backward.

The margin circles leaps over poles. To beat a friend, match their leaps, their number of different
gaps and their total length, on fewer poles.

## How sure it is

**Proved,** of the dance that the drawing is made from (src/dance.stet):
- Every landing has a pole, and every pole has had a landing.
- At the end of every beat, the dancers are on different poles, at most 2.5 m apart.
- The tail performs each of the head's moves on the next beat, including the last.
- A move is refused exactly when it's impossible in one of those three ways, and it changes nothing.
- The score has one leap for each of the head's, and one pole for each that rose.

**Only tested:** where each move takes a dancer (against a separate model), reading and playing a
routine, the score's gaps and length, the wording of the notes, and the whole drawing. The tests
count what's drawn, and its looks were checked by eye.

A routine can be any length that memory holds. A million leaps in a row take about 2 s and 400 MB.

# Notes

## Open questions
- **What is "the same daring"?** If it were only the number of leaps, four poles would always win,
  by leaping to and fro over one gap. So the challenge also names how many different gaps were
  leapt, and the leaps' total length.
- **Does a footfall mean each foot?** Here a dancer lands with both feet on one pole's plate.
- **Does the tail finish when the head's move is impossible?** Here it does. The sheet shows the
  routine up to that move, as if it had ended there, with the refused move in red.

## Rules that must always hold
1. Every landing has a pole, and a pole stands only where somebody has landed.
2. No pole holds both dancers at once.
3. The dancers are never farther apart than the costume allows.
4. The tail performs each move one beat after the head, and never skips one.
5. A move is refused only if it's impossible. The dance ends there, and the margin says why.
6. The score counts each leap once and each pole once, however often the pole is used.

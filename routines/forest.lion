# Eight leaps, danced carelessly: almost every footfall raises a pole.
rear
repeat 4 {
  leap 3, wheel left, leap 3
}

# The same daring as forest.lion, on eleven poles. Can it be done on ten?
rear, leap 2, turn right
repeat 2 { leap 4 }
repeat 2 { wheel right }
repeat 2 { leap 4 }
turn left
repeat 3 { leap 2 }
rear

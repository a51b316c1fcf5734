#!/bin/sh
# Tests the output and exit codes of the built program, $PROGRAM. It runs in an empty folder.
set -eu

# Runs a command, saves what it prints in the files out and err, and checks its exit code.
expect_exit() {
  expected_code=$1
  shift
  code=0
  "$@" > out 2> err || code=$?
  if [ "$code" != "$expected_code" ]; then
    echo "$*: expected exit code $expected_code, but got $code: $(cat err)"
    exit 1
  fi
}

expect_text() {
  grep -qF -- "$2" "$1" || { echo "expected '$2' in $1, but got: $(cat "$1")"; exit 1; }
}

printf 'repeat 3 { leap }\n' > in
expect_exit 0 "$PROGRAM" in -o sheet.svg
expect_text sheet.svg '</svg>'
expect_text err '3 leaps over 3 different gaps, 3.0 m in all, on 5 poles'

expect_exit 0 "$PROGRAM" < in
cmp out sheet.svg

# The drawing never replaces the routine, however that arrives and whichever way its file is named.
cp in before
ln -s in link
ln in hard_link
mkfifo fifo
export PROGRAM
for name in in ./in link hard_link; do
  for run in \
    '"$PROGRAM" in -o $1' \
    '"$PROGRAM" link -o $1' \
    '"$PROGRAM" -o $1 < in' \
    '"$PROGRAM" - -o $1 < in' \
    '"$PROGRAM" -o $1 <> in' \
    '{ read -r first_line; "$PROGRAM" -o $1; } < in' \
    'cat in | "$PROGRAM" -o $1' \
    'cat in | "$PROGRAM" /dev/stdin -o $1' \
    'sed s/3/2/ in | "$PROGRAM" -o $1' \
    'cat in > fifo & "$PROGRAM" fifo -o $1'
  do
    expect_exit 2 sh -c "$run" sh "$name"
    expect_text err 'the drawing would overwrite the routine'
    cmp "$name" before
  done
done

# Bash gives a long here-string as a temporary file, which is neither a pipe nor the routine's own.
yes 'leap 3  # a bold one' | head -n 3200 > long
cp long long_before
expect_exit 2 bash -c '"$PROGRAM" -o long <<< "$(cat long)"'
expect_text err 'the drawing would overwrite the routine'
cmp long long_before

# A file that holds no routine is replaced, and a routine may come through a pipe.
echo '<svg/>' > before
expect_exit 0 "$PROGRAM" -o before < in
cmp before sheet.svg
cat in | expect_exit 0 "$PROGRAM"
cmp out sheet.svg
cat in | expect_exit 0 "$PROGRAM" -o before
cmp before sheet.svg
cat in | expect_exit 0 "$PROGRAM" -o /dev/stdout
cmp out sheet.svg

# A pipe or a device is written to, and isn't read first.
expect_exit 0 "$PROGRAM" in -o /dev/null
cat fifo > received &
expect_exit 0 "$PROGRAM" in -o fifo
wait
cmp received sheet.svg

# A contest's sheet replaces none of its routines, even one that's out or that came through a pipe.
printf 'leap 3\n' > challenge
printf 'lep 3\n' > typo
ln -s typo typo_link
ln typo typo_hard_link
for name in typo ./typo typo_link typo_hard_link; do
  for run in \
    '"$PROGRAM" --against challenge in typo -o $1' \
    '"$PROGRAM" --against challenge typo_link in -o $1' \
    '"$PROGRAM" --against challenge /dev/stdin -o $1 < typo' \
    'cat typo | "$PROGRAM" --against challenge in /dev/stdin -o $1'
  do
    expect_exit 2 sh -c "$run" sh "$name"
    expect_text err 'the drawing would overwrite the routine'
    [ ! -s out ]
    expect_text "$name" 'lep 3'
  done
done

# A routine that's not in the contest is kept too. A name needn't be UTF-8.
odd_name=$(printf 'a\377\nb')
cp challenge "$odd_name"
cp challenge spare
expect_exit 2 "$PROGRAM" --against challenge "$odd_name" -o spare
cmp spare challenge
expect_exit 0 "$PROGRAM" --against challenge "$odd_name" -o sheet.svg
expect_text out '1. a\x{ff}\x0ab: 4 poles'
expect_text sheet.svg '1 leap over 1 gap, 1.5 m in all, on 4 poles</title>'
[ ! -s err ]

expect_exit 2 "$PROGRAM" --against challenge .
expect_exit 3 sh -c '"$PROGRAM" --against challenge in > /dev/full'

printf 'leap 4\n' > in
expect_exit 1 "$PROGRAM" in
expect_text out '</svg>'

expect_exit 2 "$PROGRAM" missing
expect_text err 'no such file or folder'

# A runaway routine is refused with just its message.
printf 'repeat 1000 { repeat 1000 { repeat 1000 { step } } }\n' > in
expect_exit 2 "$PROGRAM" in
echo 'poles: the routine is too long: a dance may have 10,000 moves at most' | cmp - err
[ ! -s out ]

# The longest straight dance is scored exactly, and its drawing stays under 10 MB.
printf 'repeat 10000 { leap 3 }\n' > in
expect_exit 0 "$PROGRAM" in
expect_text err 'on 20,002 poles'
[ "$(wc -c < out)" -lt 10000000 ]

# It's the same on just enough poles. On one fewer, its last leap is refused.
mv out unlimited.svg
expect_exit 0 "$PROGRAM" in --poles 20002
cmp out unlimited.svg
expect_exit 1 "$PROGRAM" in --poles 20001
expect_text err 'on 20,000 poles'
expect_text err 'line 1: Beat 10000: leap 3 would need more than 20,001 poles.'

# One that covers an area has far more to draw, and stays under 50 MB.
cat > in <<'END'
repeat 50 {
  repeat 97 { leap 3 } wheel left, leap 3, wheel left
  repeat 97 { leap 3 } wheel right, leap 3, wheel right
}
END
expect_exit 0 "$PROGRAM" in
expect_text err '9,800 leaps'
[ "$(wc -c < out)" -lt 50000000 ]

# Two such dances can share a sheet, and a contest can have many answers.
{ sed 's/50/49/' in; echo 'repeat 100 { step }'; } > challenge
sed 's/50/49/' in > answer
expect_exit 0 "$PROGRAM" --against challenge answer in -o sheet.svg
expect_text out 'winner: answer'
[ "$(wc -c < sheet.svg)" -lt 60000000 ]

printf 'step, leap\n' > challenge
printf 'leap\n' > a
expect_exit 0 "$PROGRAM" -o sheet.svg --against challenge $(yes a | head -n 20000)
expect_text out '20,001. challenge: 5 poles (the challenge)'
expect_text sheet.svg 'and 19,993 more'

#!/bin/sh
# Tries the built program, $PROGRAM, on large patterns and on each exit code.
set -eu

expect_exit() {
  expected=$1
  shift
  code=0
  "$@" > out 2> err || code=$?
  if [ "$code" != "$expected" ]; then
    echo "$*: expected exit code $expected, but got $code: $(cat err)"
    exit 1
  fi
}

expect_text() {
  grep -qF -- "$2" "$1" || { echo "expected '$2' in $1, but got: $(head "$1")"; exit 1; }
}

# Prints its first argument, as many times as the second says.
repeat() {
  awk -v text="$1" -v times="$2" 'BEGIN { while (times-- > 0) printf "%s", text }'
}

# A closed cube, 200 squares each way.
cut="+$(repeat - 799)"
fold="+$(repeat . 799)"
blank=$(repeat ' ' 799)
{
  echo "$cut+"
  repeat "|$blank|\n" 399
  echo "$fold$cut$cut$cut+"
  repeat "|$blank:$blank:$blank:$blank|\n" 399
  echo "$fold$cut$cut$cut+"
  repeat "|$blank|\n" 399
  echo "$cut+"
} > cube
expect_exit 0 "$PROGRAM" cube
expect_text out 'Finished size: 200 wide x 200 deep x 200 high'
expect_text out 'G  200 long'

# A strip of 20,000 panels, which winds into a tube with open ends.
{
  echo "$(repeat +--- 20000)+"
  echo "|$(repeat '   :' 19999)   |"
  echo "$(repeat +--- 20000)+"
} > strip
expect_exit 1 "$PROGRAM" < strip
expect_text out 'This carton folds, with 2 problems.'

# A header 201 squares each way, with 10,000 windows above a body that's 1 high.
wide="+$(repeat - 803)+"
dotted="+$(repeat . 803)+"
plain="|$(repeat ' ' 803)|"
rims="|$(repeat '   +---+' 100)   |"
panes="|$(repeat '   |   |' 100)   |"
{
  echo 'open: top, left, right'
  printf '%s\n' "$wide" "$plain" "$dotted" "| base $(repeat ' ' 797)|" "$dotted"
  echo "| header $(repeat ' ' 795)|"
  repeat "$rims\n$panes\n$rims\n$plain\n" 100
  echo "$wide"
} > display
expect_exit 1 "$PROGRAM" display
expect_text out 'This carton folds, with 10,000 problems.'
expect_text out 'Body: 201 wide x 1 deep x 1 high'

# A staircase 300 squares each way, with 300 steps and no ends.
wide="+$(repeat - 1199)+"
dotted="+$(repeat . 1199)+"
reverse="+$(repeat '~' 1199)+"
plain="|$(repeat ' ' 1199)|"
step="| step $(repeat ' ' 1193)|"
{
  echo "$wide"
  repeat "$plain\n" 599
  printf '%s\n' "$dotted" "| base $(repeat ' ' 1193)|"
  repeat "$plain\n" 598
  printf '%s\n' "$dotted" "$plain" "$dotted" "$step"
  repeat "$reverse\n$plain\n$dotted\n$step\n" 299
  echo "$wide"
} > stairs
expect_exit 1 "$PROGRAM" stairs
expect_text out 'This carton folds, with 2 problems.'
expect_text out 'Step: panel 602 step, 300 high'
expect_text out 'Open side: nothing covers the left (45,150 squares within 300 x 300).'

# A card 200 squares each way, with 39,900 pieces of wording.
{
  echo "$cut+"
  repeat "|$(repeat '":|~+v" ' 99)\"glue\" |\n" 399
  echo "$cut+"
} > labels
expect_exit 1 "$PROGRAM" labels
expect_text out 'Finished size: 200 wide x 200 deep x 0 high'
[ "$(grep -oF '":|~+v"' out | wc -l)" -eq $((99 * 399)) ] || { echo 'wording was lost'; exit 1; }

# The strip again, with a size on each panel, and then with a quote that hides its last fold.
sed '2s/   /6" /g' strip > sizes
expect_exit 1 "$PROGRAM" sizes
expect_text out 'This carton folds, with 2 problems.'
expect_text out '20000 6"'
sed '2s/6" :6" |$/ "a:6" |/' sizes > forgotten
expect_exit 2 "$PROGRAM" forgotten
expect_text err 'line 2, column 79997: this is in quotes'

expect_exit 2 "$PROGRAM" missing
expect_text err 'no such file or folder'
expect_exit 2 "$PROGRAM" --no-such-option

if [ -w /dev/full ]; then
  expect_exit 3 sh -c '"$PROGRAM" strip > /dev/full'
  expect_text err 'the report is incomplete'
fi

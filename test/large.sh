#!/bin/sh
# Runs a very long chart, and lines that could make a careless reader slow, through $PROGRAM.
set -eu

# Prints the first argument as many times as the second says.
repeat() {
  awk -v text="$1" -v count="$2" 'BEGIN { for (i = 0; i < count; i++) printf "%s", text }'
}

repeat '|: Bb7#9 | Fm7 E7 | C6/9/E |\n|  Ebmaj7 | %     | Dm7b5 :|\n' 50000 > concert
"$PROGRAM" chart concert --to Eb --style jazz > alto
"$PROGRAM" chart alto --from Eb > back
cmp concert back
[ "$("$PROGRAM" notes concert | wc -l)" -eq 6 ]

# A root may have any number of accidentals, and still comes back.
{ printf C; repeat '#' 200000; echo 7; } > sharp
"$PROGRAM" chart sharp --to Bb | "$PROGRAM" chart --from Bb | cmp - sharp

# Follows a chord with many copies of a scrap of text, and checks the exit code.
expect_exit_after() {
  { printf '| C7'; repeat "$2" 200000; echo; } > awkward
  code=0
  "$PROGRAM" chart awkward --to Bb > out 2> err || code=$?
  [ "$code" = "$1" ] || { echo "a line of '$2' exited with $code, and not $1"; exit 1; }
}

expect_exit_after 0 '['
expect_exit_after 0 '/,'
expect_exit_after 0 '| '
expect_exit_after 0 'b9'
expect_exit_after 1 '('
expect_exit_after 1 'C( '
expect_exit_after 0 ']'
expect_exit_after 0 ' D.S. to A'
expect_exit_after 0 ' D.S. to letter A'
expect_exit_after 0 ' D.S.'
expect_exit_after 0 ' (D.S. to the A'
expect_exit_after 1 ' 4xF7'
expect_exit_after 1 '[F7]'
expect_exit_after 0 ' (break)'
expect_exit_after 1 ' (break'
expect_exit_after 1 '[ (on F7)]'
expect_exit_after 1 ' (b9) C7'

# A cue may have any number of words, and a word any number of marks.
{ printf '| C7 ('; repeat 'stop<?> ' 200000; repeat 'go<?>' 200000; echo ') F7'; } > cue
"$PROGRAM" chart cue --to Bb > out
{ printf '| D7 ('; repeat 'stop ' 200000; repeat 'go' 200000; echo ') G7'; } | cmp - out
[ "$("$PROGRAM" notes cue | wc -l)" -eq 2 ]

# A line may name any number of keys or sections.
repeat 'Key: Bb ' 200000 > keys
"$PROGRAM" chart keys --to Bb > out
repeat 'Key: C ' 200000 | cmp - out
{ printf 'Form:'; repeat ' A B2' 200000; } > form
"$PROGRAM" chart form --to Bb | cmp - form

# The old key may come last, and every chord may be in a key of its own.
{ cat concert; echo 'Key: Bb'; } > late
"$PROGRAM" chart late --key E --to Bb > moved

# These bar lines happen to line up in the new key, and then they stay so, which takes padding.
"$PROGRAM" chart moved --key Bb --from Bb | tr -s ' ' > back
tr -s ' ' < late | cmp - back
{ echo 'Key: E'; repeat 'Key: E Ab7 Key: F G#7 ' 100000; } > changes
"$PROGRAM" chart changes --key E --respell > out
{ echo 'Key: E'; repeat 'Key: E G#7 Key: F Ab7 ' 100000; } | cmp - out
[ "$("$PROGRAM" notes changes --key E --respell | wc -l)" -eq 2 ]

# A heading may come after any number of labels, and be followed by any number of words for major.
{ repeat 'Low-key: slow ' 200000; printf ' Key: Bb'; repeat ' major' 200000; echo; } > heading
"$PROGRAM" chart heading --key F > out
sed 's/Key: Bb/Key: F/' heading | cmp - out

# A name may have any number of words joined to it.
{ printf '['; repeat 'A-riff(a)/' 200000; echo ']'; } > joined
"$PROGRAM" chart joined --to Bb | cmp - joined

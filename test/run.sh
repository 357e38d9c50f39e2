#!/bin/sh
# Tests the output and exit codes of the built program, $PROGRAM. It runs in an empty folder.
set -eu

# Runs a command, saves what it prints in the files out and err, and checks its exit code.
expect_exit() {
  expected_code=$1
  shift
  code=0
  "$@" > out 2> err || code=$?
  if [ "$code" != "$expected_code" ]; then
    echo "$*: expected exit code $expected_code, but got $code: $(cat err)"
    exit 1
  fi
}

expect_text() {
  grep -qF -- "$2" "$1" || { echo "expected '$2' in $1, but got: $(cat "$1")"; exit 1; }
}

mkdir pieces
printf 789 > pieces/a
printf 12 > pieces/b
printf 3456 > pieces/c
echo 'cbf43926 9 notes/digits.txt' > index

expect_exit 0 "$PROGRAM" index pieces deep/first
test "$(cat deep/first/recovered/notes/digits.txt)" = 123456789

expect_exit 2 "$PROGRAM" index pieces deep/first
expect_text err 'new or empty'

# A lost report isn't taken for an ordinary run with a missing file.
{ cat index; echo '98dfd283 5 lost.txt'; } > longer
expect_exit 101 sh -c '"$PROGRAM" longer pieces unreported > /dev/full'
test "$(cat unreported/recovered/notes/digits.txt)" = 123456789

# A link doesn't get the output in among the pieces.
ln -s pieces alias
expect_exit 2 "$PROGRAM" index pieces alias/out
expect_text err 'inside the folder of pieces'
test "$(ls -A pieces | tr -d '\n')" = abc

# Only a plain file confirms an entry, and a pipe isn't waited for.
expect_exit 0 "$PROGRAM" --confirmed deep/first/recovered index pieces again
expect_text out "it's made of 3 pieces"
mkdir -p piped/notes linked/notes
mkfifo piped/notes/digits.txt
ln -s ../../deep/first/recovered/notes/digits.txt linked/notes/digits.txt
for folder in piped linked ./linked/./ piped/../linked; do
  expect_exit 2 "$PROGRAM" --confirmed "$folder" index pieces refused
  expect_text err "can't confirm notes/digits.txt in $folder: "
  test ! -e refused
done

# Every folder may be read, however it's named, and one bad folder among them refuses the run.
mkdir empty 'a, b'
ln -s ../deep/first/recovered empty/shortcut
expect_exit 0 "$PROGRAM" --confirmed empty --confirmed=empty/shortcut --confirmed 'a, b' index pieces several
expect_text out "it's made of 3 pieces"
expect_exit 2 "$PROGRAM" --confirmed empty/shortcut --confirmed piped --confirmed empty index pieces refused
expect_text err "can't confirm notes/digits.txt in piped: "
test ! -e refused

# A pipe or a link among the pieces is reported, and the rest are still used.
mkfifo pieces/pipe
ln -s ../index pieces/link
expect_exit 3 "$PROGRAM" index pieces second
is_a_link="it's a symbolic link, which isn't followed"
expect_text err "left out \"pieces/pipe\": it's a pipe, a socket or a device"
expect_text err "left out \"pieces/link\": $is_a_link"
expect_text out 'recovered 1 of 1 file'

# Wherever a link is or leads, it's called a link, and what it leads to isn't used.
for place in more box/more; do
  for target in ../pieces ../pieces/a "$PWD/pieces" . .. more nowhere ../nowhere ../pieces/pipe /dev/null; do
    rm -rf links unlinked
    mkdir -p links/box
    ln -s "$target" "links/$place"
    expect_exit 3 "$PROGRAM" --leftovers index links unlinked
    expect_text err "left out \"links/$place\": $is_a_link"
    expect_text out 'left over   0 pieces'
  done
done

# A file whose piece was left out isn't said to be beyond recovery.
mv pieces/c elsewhere
ln -s ../elsewhere pieces/c
expect_exit 3 "$PROGRAM" index pieces partial
expect_text out 'no order of the pieces fits, but some pieces were left out'

expect_exit 2 "$PROGRAM" index nowhere third
test ! -e third

expect_exit 0 "$PROGRAM" --help
expect_text out usage
grep -q -- '--confirmed FOLDER .*can be repeated' out

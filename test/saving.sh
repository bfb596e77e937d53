#!/bin/sh
# Saves the built program's replay over each kind of thing that a path can lead to.
set -eu

# Expects the exit code $1 from a run with the other arguments. Results are printed only on success.
expect_exit() {
  expected=$1
  shift
  status=0
  timeout 60 "$PROGRAM" "$@" > printed 2> complaint || status=$?
  test "$status" -eq "$expected"
  if [ "$expected" -eq 0 ]; then test -s printed; else test ! -s printed; fi
}

# Saves to $1, and expects the exit code $2. A complaint has to name the path.
save_to() {
  expect_exit "$2" echo mary --out "$1"
  if [ "$2" -ne 0 ]; then grep -qF "$1" complaint; fi
}

save_to new.svg 0
"$PROGRAM" chase wisp --out older.svg > printed
: > empty
echo 'keeper Ann: combs north' > text
printf '\377\000\376' > binary
mkdir folder
ln -s .. folder/up
ln -s file symbolic
ln -s symbolic chain

# Only an empty file or a replay is replaced, by any path that leads to it.
for path in file "$PWD/file" folder/up/file symbolic chain; do
  for before in empty older.svg; do
    cp "$before" file
    save_to "$path" 0
    cmp new.svg file
  done

  for before in text binary; do
    cp "$before" file
    save_to "$path" 2
    grep -qF "isn't a replay" complaint
    cmp "$before" file
  done
done

ln text hard
save_to hard 2
test hard -ef text

# The replay isn't saved over the guests' file, however either path is spelled.
printf 'keeper North: always brushes north\n  always: firm 0 -60 to 0 60\n' > guests.txt
cp guests.txt guests-before
ln -s guests.txt guests-symbolic
ln guests.txt guests-hard

# Reads the guests from $1, and tries to save to $2.
expect_guests_kept() {
  expect_exit 2 --guests "$1" --out "$2" north sage
  grep -qF "cowlick: $1: the replay would be saved over the guests' file" complaint
  cmp guests-before guests.txt
}

for path in "$PWD/guests.txt" folder/../guests.txt folder/up/guests.txt guests-symbolic guests-hard; do
  expect_guests_kept guests.txt "$path"
  expect_guests_kept "$path" guests.txt
done

# These are far too large to read whole, but take no room on the disk.
cp older.svg huge.svg
truncate -s 100G huge huge.svg
save_to huge 2
test "$(stat -c %s huge)" -eq 107374182400
rm huge
save_to huge.svg 0
cmp new.svg huge.svg

# None of these is an ordinary file that's already there.
ln -s later.svg dangling
save_to dangling 0
cmp new.svg later.svg
save_to /dev/null 0
save_to folder 1
mkfifo pipe
save_to pipe 1
test -p pipe
"$PROGRAM" echo mary --out /dev/stdout | cat > piped
head -c "$(wc -c < new.svg)" piped | cmp new.svg -

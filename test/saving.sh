#!/bin/sh
# Saves the built program's replay over each kind of thing that a path can lead to.
set -eu

# Saves to $1, and expects the exit code $2. Results are printed only on success.
save_to() {
  status=0
  timeout 60 "$PROGRAM" echo mary --out "$1" > printed 2> complaint || status=$?
  test "$status" -eq "$2"
  if [ "$2" -eq 0 ]; then test -s printed; else test ! -s printed; grep -qF "$1" complaint; fi
}

save_to new.svg 0
"$PROGRAM" chase wisp --out older.svg > printed
: > empty
echo 'keeper Ann: combs north' > text
printf '\377\000\376' > binary
mkdir folder
ln -s .. folder/up
ln -s file symbolic
ln -s symbolic chain

for path in file "$PWD/file" folder/up/file symbolic chain; do
  for before in empty older.svg; do
    cp "$before" file
    save_to "$path" 0
    cmp new.svg file
  done

  for before in text binary; do
    cp "$before" file
    save_to "$path" 2
    grep -qF "isn't a replay" complaint
    cmp "$before" file
  done
done

ln text hard
save_to hard 2
test hard -ef text

# These are far too large to read whole, but take no room on the disk.
cp older.svg huge.svg
truncate -s 100G huge huge.svg
save_to huge 2
test "$(stat -c %s huge)" -eq 107374182400
rm huge
save_to huge.svg 0
cmp new.svg huge.svg

# None of these is an ordinary file that's already there.
ln -s later.svg dangling
save_to dangling 0
cmp new.svg later.svg
save_to /dev/null 0
save_to folder 1
mkfifo pipe
save_to pipe 1
test -p pipe
"$PROGRAM" echo mary --out /dev/stdout | cat > piped
head -c "$(wc -c < new.svg)" piped | cmp new.svg -

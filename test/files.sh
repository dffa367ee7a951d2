#!/bin/sh
# Runs the built program on a real disk, with awkward files, and checks it against find, diff and du.
set -e

check() { "$@" || { echo "failed: $*"; exit 1; }; }
inode() { stat -c %i "$1"; }
snapshot() { "$PROGRAM" make work store > out 2> err && echo "store/$(cut -d: -f1 out)"; }

# Prints all that a snapshot keeps, apart from the bytes of files.
describe() { (cd "$1" && find . ! -type p -printf '%p %y %m %U:%G %T@ %l\n' | LC_ALL=C sort); }

check_copy() {
  describe work > wanted
  describe "$1" > got
  check cmp wanted got
  check diff -r --no-dereference -x pipe work "$1"
}

# Lets whoever ran the test delete its folder.
trap 'chmod -R u+rwx .' EXIT

mkdir -p work/read-only work/sticky work/empty outside
for name in plain edited -dash 'two words' "$(printf 'two\nlines')" "$(printf 'latin\351')" \
    "$(printf '\364\217\272\200')" "$(printf '%0255d' 0)" .partial-tree-of-x .linksnap \
    read-only/file sticky/file; do
  echo "$name" > "work/$name"
done
head -c 3000000 /dev/urandom > work/random
truncate -s 200M work/sparse
echo middle | dd of=work/sparse bs=1M seek=100 conv=notrunc status=none
echo secret > outside/secret
ln -s "$PWD/outside" work/absolute
ln -s "$(printf '../no/./such\351')" work/dangling
ln -s "$(printf '%0200d' 0)" work/long-link  # This one takes a block.
ln work/plain work/second-name
mkfifo work/pipe
if [ "$(id -u)" = 0 ]; then chown -h 1234:5678 work/plain work/sticky/file work/dangling; fi
chmod 6755 work/plain
chmod 555 work/read-only
chmod 1777 work/sticky
touch -d '1960-01-01 00:00:00.123456789' work/random
touch -d 2200-01-01 work/-dash
sleep 4

first=$(snapshot)
check_copy "$first"
check grep -q 'skipped the pipe' err
check [ "$(du -k "$first/sparse" | cut -f1)" -lt 1000 ]
describe "$first" > first-before

# Only the file that's dated in the future has to be read again.
second=$(snapshot)
check_copy "$second"
check grep -q ': 0 copied (0 B), 15 linked (1 compared)$' out

# Nothing has changed, whether that's known from the records or by comparing. The pipe isn't
# mentioned.
"$PROGRAM" list store --bytes > listed
for records in kept deleted; do
  if [ "$records" = deleted ]; then rm -r store/.linksnap; fi
  check [ "$("$PROGRAM" make --if-changed work store 2>&1)" = "${second#store/}: unchanged" ]
  "$PROGRAM" list store --bytes | check cmp listed
  check_copy "$second"
done

# An edit that keeps the size and puts the time back, and a change of mode alone.
touch -r work/edited time
echo EDITED > work/edited
touch -r time work/edited
chmod 600 work/random
third=$(snapshot)
check_copy "$third"
check [ "$(inode "$first/sticky/file")" = "$(inode "$third/sticky/file")" ]
check [ "$(cat "$first/edited")" = edited ]
describe "$first" > first-after
check cmp first-before first-after

# A tool that merges duplicates leaves a file with two names in one snapshot.
for path in "$first" "$second" "$third"; do ln -f "$path/plain" "$path/second-name"; done

# Deleting a snapshot frees what the listing said that it alone held.
for path in "$second" "$third" "$first"; do
  "$PROGRAM" list store --bytes | grep "^${path#store/} " > row
  read -r _ state files total alone < row
  check [ "$state $files" = "complete 15" ]
  check [ "$total" = "$(du -sB1 "$path" | cut -f1)" ]
  before=$(du -sB1 store | cut -f1)
  chmod u+w "$path/read-only"
  rm -r "$path"
  check [ "$alone" = $((before - $(du -sB1 store | cut -f1))) ]
done

# However a new store is named, it's private, and the folders above it follow the umask.
umask 002
for store in above/it/store above/it/store/ ./above//it/./store \
    work/../above/it/store "$PWD/above/it/store"; do
  "$PROGRAM" make work/sticky "$store" > out
  check [ "$(stat -c %a above above/it above/it/store | tr '\n' ' ')" = "775 775 700 " ]
  rm -r above
done

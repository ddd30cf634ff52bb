#!/bin/sh
# Tries the built program, $PROGRAM, on a real disk. It runs in an empty folder.
set -eu

# check CODE OUTPUT WORDS ARGS... runs it on the file `in`. WORDS is what each line of standard error
# has before its first colon.
check() {
  code=$1 output=$2 words=$3
  shift 3
  got=0
  timeout 60 "$PROGRAM" "$@" < in > out 2> err || got=$?
  if [ "$got" != "$code" ] || [ "$(cat out)" != "$output" ] || [ "$(cut -d: -f1 err)" != "$words" ]; then
    echo "$*: expected $code, '$output' and '$words', but got $got, '$(cat out)' and '$(cat err)'"
    exit 1
  fi
}

# Runs a command under which no file can grow past 512 bytes.
with_small_files() (
  trap '' XFSZ
  ulimit -f 1
  "$@"
)

printf 'ingredient egg 1 2 3 4\ncheckpoint\n' > in
stored='changed 0
checkpointed'

# Its one argument is always a folder, whatever it looks like.
mkdir real
ln -s real link
for folder in d e/ 'a b' --help - -- link "$PWD/whole" d/../f; do
  check 0 "$stored" '' "$folder"
  test "$(ls -A -- "./${folder#"$PWD"/}" | tr '\n' ' ')" = 'base log '
done

mkdir -p here/below
cp in here
(cd here && check 0 "$stored" '' .)
printf 'label egg\n' > here/below/in
(cd here/below && check 0 'current egg 1 2 3 4' '' ..)
(cd here/below && check 0 'current egg 1 2 3 4' '' ../../here/.)

check 1 '' usage
check 1 '' usage g h
check 2 '' folder g/h
check 2 '' folder in
check 2 '' folder ''
test ! -e g

printf 'bad\n' >> e/base
check 2 '' 'damaged base' e

# A file that's a link out of the folder isn't followed. The runtime logs a line of its own too.
for file in base log; do
  mkdir "linked-$file"
  ln -s "../d/$file" "linked-$file/$file"
  check 2 '' 'Limits
folder' "linked-$file"
done

# Nor is a link to nothing taken for an absent file, and a named pipe isn't waited for.
for file in base log; do
  mkdir "dangling-$file" "piped-$file"
  ln -s elsewhere "dangling-$file/$file"
  check 2 '' folder "dangling-$file"
  mkfifo "piped-$file/$file"
  check 2 '' folder "piped-$file"
done

# A folder that's open is busy by any path, and a kill frees it.
mkfifo asked answered
"$PROGRAM" real < asked > answered &
exec 3> asked 4< answered
echo pending >&3
read -r _ <&4
for folder in real link "$PWD/real/"; do check 2 '' busy "$folder"; done
kill -9 $!
wait
exec 3>&- 4<&-
check 0 'unchanged
checkpointed' '' link

# A copy by hard links is a folder of its own, even if `log` is a link to another name in it.
mv f/log f/journal
ln -s journal f/log
printf 'remove egg\n' > in
for folder in real f; do
  cp -al "$folder" "$folder-copy"
  check 0 removed '' "$folder-copy"
  check 0 removed '' "$folder"
done

# Input that can't be read, here a folder, isn't taken for the end of input.
mkdir -p unreadable/in
(cd unreadable && check 4 '' stream ../d)

# A write that the system refuses partway gets no answer, and leaves no trace after reopening.
# The first 15 records take 507 bytes.
for number in $(seq 100); do echo "ingredient i$number 1 2 3 4"; done > in
with_small_files check 3 "$(seq 15 | sed 's/.*/changed 0/')" storage small
printf 'label i15\nlabel i16\n' > in
check 0 'current i15 1 2 3 4
error missing' '' small

# With no room for a copy of the log, here because of that limit, the run is query-only.
printf 'label i1\ningredient i1 1 2 3 4\n' > in
seq 2 100 | sed 's/.*/ingredient i& 5 6 7 8/' | "$PROGRAM" small > out
cp small/log before
with_small_files check 3 'current i1 1 2 3 4' storage small
grep -q '^storage: .*checkpoint must succeed first.*too large' err
cmp small/log before
test "$(ls small)" = log

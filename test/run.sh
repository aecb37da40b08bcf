#!/bin/sh
# Tests the output and exit codes of the built program, $PROGRAM. It runs in an empty folder.
set -eu

# Runs a command, saves what it prints in the files out and err, and checks its exit code.
expect_exit() {
  expected_code=$1
  shift
  code=0
  "$@" > out 2> err || code=$?
  if [ "$code" != "$expected_code" ]; then
    echo "$*: expected exit code $expected_code, but got $code: $(cat err)"
    exit 1
  fi
}

expect_text() {
  grep -qF -- "$2" "$1" || { echo "expected '$2' in $1, but got: $(cat "$1")"; exit 1; }
}

printf 'floors 2\n' > in
expect_exit 0 "$PROGRAM" in
expect_text out 'Nobody smelled a thing.'

expect_exit 2 "$PROGRAM" missing
expect_text err 'no such file or folder'

expect_exit 0 "$PROGRAM" --help
expect_text out usage

# However the log gets in, and whatever name --out has for it, the log is left as it was.
printf '# Tuesday\nfloors 2\n' > original
for feed in '"$@" log' '"$@" soft' '"$@" < log' '"$@" <> log' 'cat log | "$@"' 'cat log | "$@" /dev/stdin'; do
  for name in log ./log soft hard; do
    for option in '' --print-log --why; do
      rm -f log soft hard
      cp original log
      ln -s log soft
      ln log hard
      expect_exit 2 sh -c "$feed" sh "$PROGRAM" $option -o "$name"
      expect_text err 'would overwrite the log'
      cmp original log
    done
  done
done

# So is a log whose first line the shell has already read.
expect_exit 2 sh -c '{ read -r title; "$@"; } < log' sh "$PROGRAM" -o log
cmp original log

# Any other file is replaced, even one of the log's size, and a pipe is written and never read.
tr T X < original > other
expect_exit 0 "$PROGRAM" -o other < log
expect_text other 'Nobody smelled a thing.'
"$PROGRAM" -o /dev/stdout < log | cmp other -

# Nothing is lost by writing the same tidy log twice.
expect_exit 0 "$PROGRAM" in --print-log -o tidy
expect_exit 0 "$PROGRAM" in --print-log -o tidy
cmp in tidy

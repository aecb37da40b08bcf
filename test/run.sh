#!/bin/sh
# Tests the output and exit codes of the built program, $PROGRAM. It runs in an empty folder.
set -eu

# Runs a command, saves what it prints in the files out and err, and checks its exit code.
expect_exit() {
  expected_code=$1
  shift
  code=0
  "$@" > out 2> err || code=$?
  if [ "$code" != "$expected_code" ]; then
    echo "$*: expected exit code $expected_code, but got $code: $(cat err)"
    exit 1
  fi
}

expect_text() {
  grep -qF -- "$2" "$1" || { echo "expected '$2' in $1, but got: $(cat "$1")"; exit 1; }
}

printf 'floors 2\n' > in
expect_exit 0 "$PROGRAM" in
expect_text out 'Nobody smelled a thing.'

expect_exit 2 "$PROGRAM" missing
expect_text err 'no such file or folder'

ln -s loop loop
expect_exit 2 "$PROGRAM" loop -o poster

expect_exit 0 "$PROGRAM" --help
expect_text out usage

# However the log gets in, and whatever name --out has for it, that very file is left as it was.
expect_log_kept() {
  for name in log ./log soft hard; do
    for option in '' --print-log --why; do
      rm -f log soft hard
      cp original log
      ln -s log soft
      ln log hard
      expect_exit 2 sh -c "$1" sh "$PROGRAM" $option -o "$name"
      expect_text err 'would overwrite the log'
      cmp original log
      [ log -ef hard ]
    done
  done
}

for log in 'floors 2\n' '# Tuesday\nfloors 2\n'; do
  printf "$log" > original
  for feed in '"$@" log' '"$@" soft' '"$@" < log' '"$@" <> log' 'cat log | "$@"' 'cat log | "$@" /dev/stdin' \
    'grep -v Tuesday log | "$@"' '"$@" --seed 1'; do
    expect_log_kept "$feed"
  done
done

# So is a log whose first line the shell has already read.
expect_log_kept '{ read -r title; "$@"; } < log'

# The file that's being read needs no line that begins with `floors`.
printf 'Tue:floors 2\n' > original
for feed in '"$@" log' '"$@" < log' '{ dd bs=1 count=4 > title; "$@"; } < log'; do
  expect_log_kept "$feed"
done

# A log that's begun while the program waits for its input is kept too.
expect_exit 2 sh -c '{ cat in; sleep 0.2; cp in begun; } | "$@"' sh "$PROGRAM" -o begun
cmp in begun

# So is one that grows while several runs read it, with none of its new lines lost.
cp in growing
runs=
for option in '' --why --print-log; do
  "$PROGRAM" $option -o growing < growing 2> /dev/null &
  runs="$runs $!"
  echo '19:00 Ann: opens 1A' >> growing
done
for run in $runs; do
  code=0
  wait "$run" || code=$?
  [ "$code" = 2 ]
done
[ "$(grep -c Ann growing)" = 3 ]

# Any other file is replaced, even one of the log's size, and a pipe is written and never read.
tr f F < in > other
expect_exit 0 "$PROGRAM" -o other < in
expect_text other 'Nobody smelled a thing.'
"$PROGRAM" -o /dev/stdout < in | cmp other -

# A terminal may be both the input and the output.
python3 - <<'END'
import os, pty, subprocess
keyboard, terminal = pty.openpty()
os.write(keyboard, b"floors 2\n\x04")
command = [os.environ["PROGRAM"], "--why", "-o", "/dev/stdout"]
subprocess.run(command, stdin=terminal, stdout=terminal, check=True, timeout=60)
END

# Once a log has been saved, it isn't replaced, even by the same one.
expect_exit 0 "$PROGRAM" in --print-log -o tidy
expect_exit 2 "$PROGRAM" in --print-log -o tidy
cmp in tidy

#!/bin/sh
# Tests the output and exit codes of the built program, $PROGRAM, with real files, pipes and a terminal.
# Each check runs in an empty folder of its own, and makes the files that it needs.
set -eu

# Runs a command, saves what it prints in the files out and err, and checks its exit code.
expect_exit() {
  expected_code=$1
  shift
  code=0
  "$@" > out 2> err || code=$?
  if [ "$code" != "$expected_code" ]; then
    echo "$*: expected exit code $expected_code, but got $code: $(cat err)"
    exit 1
  fi
}

expect_text() {
  grep -qF -- "$2" "$1" || { echo "expected '$2' in $1, but got: $(cat "$1")"; exit 1; }
}

# Puts the text $1 in the file `log`, and runs the shell command $2, in which "$@" is the program and
# its options. Whatever is written, and whatever name --out has for the file, it has to be left as it was.
expect_log_kept() {
  printf "$1" > original
  for name in log ./log soft hard; do
    for option in '' --print-log --why; do
      rm -f log soft hard
      cp original log
      ln -s log soft
      ln log hard
      expect_exit 2 sh -c "$2" sh "$PROGRAM" $option -o "$name"
      expect_text err 'would overwrite the log'
      cmp original log
      [ log -ef hard ]
    done
  done
}

# Runs the function of this name, and names it if it fails.
check() (
  trap '[ $? = 0 ] || echo "failed: $check_name"' EXIT
  check_name=$1
  mkdir "$check_name"
  cd "$check_name"
  "$check_name"
)

a_log_is_drawn() {
  printf 'floors 2\n' > log
  expect_exit 0 "$PROGRAM" log
  expect_text out 'Nobody smelled a thing.'
}
check a_log_is_drawn

a_missing_log_is_refused() {
  expect_exit 2 "$PROGRAM" missing
  expect_text err 'no such file or folder'
}
check a_missing_log_is_refused

a_log_that_cannot_be_reached_is_refused_before_out_is_looked_at() {
  ln -s loop loop
  expect_exit 2 "$PROGRAM" loop -o poster
}
check a_log_that_cannot_be_reached_is_refused_before_out_is_looked_at

help_gives_the_usage() {
  expect_exit 0 "$PROGRAM" --help
  expect_text out usage
}
check help_gives_the_usage

a_log_is_kept_however_the_input_gets_in() {
  for log in 'floors 2\n' '# Tuesday\nfloors 2\n'; do
    for feed in '"$@" log' '"$@" soft' '"$@" < log' '"$@" <> log' 'cat log | "$@"' \
      'cat log | "$@" /dev/stdin' 'grep -v Tuesday log | "$@"' '"$@" --seed 1'; do
      expect_log_kept "$log" "$feed"
    done
  done
}
check a_log_is_kept_however_the_input_gets_in

a_log_is_kept_when_the_shell_has_read_its_first_line() {
  expect_log_kept '# Tuesday\nfloors 2\n' '{ read -r title; "$@"; } < log'
}
check a_log_is_kept_when_the_shell_has_read_its_first_line

the_file_being_read_is_kept_even_with_no_floors_line() {
  for feed in '"$@" log' '"$@" < log' '{ dd bs=1 count=4 > title; "$@"; } < log'; do
    expect_log_kept 'Tue:floors 2\n' "$feed"
  done
}
check the_file_being_read_is_kept_even_with_no_floors_line

a_log_that_is_begun_while_the_program_waits_for_input_is_kept() {
  printf 'floors 2\n' > log
  expect_exit 2 sh -c '{ cat log; sleep 0.2; cp log begun; } | "$@"' sh "$PROGRAM" -o begun
  cmp log begun
}
check a_log_that_is_begun_while_the_program_waits_for_input_is_kept

a_log_that_grows_while_several_runs_read_it_loses_no_line() {
  printf 'floors 2\n' > growing
  runs=
  for option in '' --why --print-log; do
    "$PROGRAM" $option -o growing < growing 2> /dev/null &
    runs="$runs $!"
    echo '19:00 Ann: opens 1A' >> growing
  done
  for run in $runs; do
    code=0
    wait "$run" || code=$?
    [ "$code" = 2 ]
  done
  [ "$(grep -c Ann growing)" = 3 ]
}
check a_log_that_grows_while_several_runs_read_it_loses_no_line

another_file_is_replaced_even_if_it_is_the_size_of_the_log() {
  printf 'floors 2\n' > log
  printf 'Floors 2\n' > other
  expect_exit 0 "$PROGRAM" -o other < log
  expect_text other 'Nobody smelled a thing.'
}
check another_file_is_replaced_even_if_it_is_the_size_of_the_log

a_pipe_is_written_and_never_read() {
  printf 'floors 2\n' > log
  expect_exit 0 "$PROGRAM" -o poster < log
  "$PROGRAM" -o /dev/stdout < log | cmp poster -
}
check a_pipe_is_written_and_never_read

a_terminal_may_be_both_the_input_and_the_output() {
  python3 - <<'END'
import os, pty, subprocess
keyboard, terminal = pty.openpty()
os.write(keyboard, b"floors 2\n\x04")
command = [os.environ["PROGRAM"], "--why", "-o", "/dev/stdout"]
subprocess.run(command, stdin=terminal, stdout=terminal, check=True, timeout=60)
END
}
check a_terminal_may_be_both_the_input_and_the_output

a_saved_log_is_not_replaced_even_by_the_same_one() {
  printf 'floors 2\n' > log
  expect_exit 0 "$PROGRAM" log --print-log -o tidy
  expect_exit 2 "$PROGRAM" log --print-log -o tidy
  cmp log tidy
}
check a_saved_log_is_not_replaced_even_by_the_same_one

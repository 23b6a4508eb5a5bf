#!/bin/sh
# Tests the screen, the logs and the exit codes of the built program, $PROGRAM, with real commands.
set -eu

# Runs a command, saves what it prints in the files out and err, and checks its exit code.
expect_exit() {
  expected_code=$1
  shift
  code=0
  "$@" > out 2> err || code=$?
  if [ "$code" != "$expected_code" ]; then
    echo "$*: expected exit code $expected_code, but got $code: $(cat err)"
    exit 1
  fi
}

expect_screen() { printf "$1" | diff - out; }

expect_exit 1 "$PROGRAM" 'a: printf "10%%\r100%%\nend" >&2; exit 7'
expect_screen 'a ! 100%%\na ~ end\na * exited with 7\n'

expect_exit 1 "$PROGRAM" 'a: kill -SEGV $$'
expect_screen 'a * ended by SIGSEGV\n'

# A command lasts as long as something holds its pipes, and as long as its shell does.
expect_exit 0 "$PROGRAM" 'a: (sleep 0.3; echo late) &'
expect_screen 'a | late\na * exited with 0\n'
expect_exit 1 "$PROGRAM" 'a: exec >&- 2>&-; sleep 0.3; exit 4'
expect_screen 'a * exited with 4\n'

# Any bytes reach the logs exactly, and every row has a name and no control characters.
head -c 3000000 /dev/urandom > noise1
head -c 3000000 /dev/urandom > noise2
expect_exit 0 "$PROGRAM" --logs kept 'a: cat noise1 & cat noise2 >&2' 'b: cat noise2'
cmp noise1 kept/a.out.log
cmp noise2 kept/a.err.log
cmp noise2 kept/b.out.log
if LC_ALL=C grep -aqv '^[ab] [|!~+*]' out || LC_ALL=C grep -aq '[[:cntrl:]]' out; then
  echo 'noise broke a row'
  exit 1
fi

expect_exit 2 "$PROGRAM" --logs noise1 'touch started'
test ! -e started

# A command may clean the folder that its own logs are in.
expect_exit 3 "$PROGRAM" 'a: echo one; rm -r braid-logs; echo two'
grep -q '^a \* the log is incomplete: ' out

expect_exit 3 "$PROGRAM" 'a: echo one; rm braid-logs/a.out.log; echo two'
sed -i 's/incomplete: .*/incomplete/' out
expect_screen 'a | one\na | two\na * the log is incomplete\na * exited with 0\n'
test "$(cat err)" = 'braid: a log is incomplete'

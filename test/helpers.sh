# What the scripts here share. It has no #! line, so that it isn't run as a test.

fail() { echo "$*"; exit 1; }

# Runs a command, saves what it prints in the files out and err, and checks its exit code.
# For a run in the background, the command is `wait`.
expect_exit() {
  expected_code=$1
  shift
  code=0
  "$@" > out 2> err || code=$?
  [ "$code" = "$expected_code" ] \
    || fail "$*: expected exit code $expected_code, but got $code: $(cat err)"
}

expect_text() { grep -qF -- "$2" "$1" || fail "expected '$2' in $1, but got: $(cat "$1")"; }

# Waits until a run in the background begins a save beside the file $1, which was alone in its
# folder. It also stops waiting once the run has printed anything to the file $2, such as an error.
wait_for_save() {
  while [ "$(ls -A "${1%/*}")" = "${1##*/}" ] && [ ! -s "$2" ]; do sleep 0.01; done
}

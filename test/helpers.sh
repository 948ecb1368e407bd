# What the scripts here share. Each of them runs in an empty folder, with the built program's path
# in PROGRAM.

# run CODE ARGUMENTS: the program has to exit with CODE. Its output goes to the file out, and its
# messages to the file err.
run() {
  expected_code=$1 code=0
  shift
  arguments=$*
  "$PROGRAM" "$@" > out 2> err || code=$?
  [ "$code" = "$expected_code" ] || fail "exit code $expected_code, but got $code: $(head -n 5 err)"
}

# expect TEXT ARGUMENTS: it has to succeed, with TEXT in its output.
expect() {
  text=$1
  shift
  run 0 "$@"
  find_text out "$text"
}

# expect_message TEXT CODE ARGUMENTS: it has to exit with CODE, with TEXT in its messages.
expect_message() {
  text=$1
  shift
  run "$@"
  find_text err "$text"
}

find_text() { grep -qF -- "$2" "$1" || fail "'$2', but got: $(head -n 5 "$1")"; }

fail() {
  echo "$arguments: expected $1"
  exit 1
}

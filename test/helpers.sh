# What the shell scripts here share. It has no #! line, so it isn't run as a test.

# run ARG...
# Runs the built program, and sets $code to its exit code and $message to its standard error.
run() {
  code=0
  { message=$("$PROGRAM" "$@" 2>&1 >&9 9>&-) || code=$?; } 9>&1
}

# exits CODE ARG...
# Runs the built program, and ends the script unless it exits with CODE.
exits() {
  expected=$1
  shift
  run "$@"
  [ "$code" = "$expected" ] || fail "$* exited with $code, and not $expected: $message"
}

# said WORDS
# Ends the script unless the last run's message has these words.
said() {
  case $message in
    *"$1"*) ;;
    *) fail "\"$1\" isn't in the message: $message" ;;
  esac
}

fail() {
  printf '%s\n' "$1" >&2
  exit 1
}

# What the scripts share. With no #! line, this isn't run as a test itself.

# Runs the program from a folder, and checks that it's refused with these words. They're left in err.
expect_refusal() {
  words=$1 from=$2 code=0
  shift 2
  (cd "$from" && "$PROGRAM" "$@") > out 2> err || code=$?
  if [ "$code" != 1 ] || [ -s out ] || ! grep -qF -- "$words" err; then
    echo "$* from $from: expected a refusal with '$words', but got $code: $(cat out err)"
    exit 1
  fi
}

# Runs the program from a folder, and checks that it succeeds and prints these words.
expect_answer() {
  words=$1 from=$2 code=0
  shift 2
  (cd "$from" && "$PROGRAM" "$@") > out 2> err || code=$?
  if [ "$code" != 0 ] || ! grep -qF -- "$words" out; then
    echo "$* from $from: expected an answer with '$words', but got $code: $(cat out err)"
    exit 1
  fi
}

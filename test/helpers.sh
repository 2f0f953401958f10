# What the scripts share. Each of them tries the built program, $PROGRAM, in an empty folder.

# Runs the program with the caller's streams, and keeps its exit code in the file `code`.
run() { "$PROGRAM" "$@" && echo 0 > code || echo $? > code; }

# The last `run` exited with 2, left the file `report` empty, and wrote these words to `errors`.
expect_refusal() {
  [ "$(cat code)" = 2 ] && [ ! -s report ] && grep -qF -- "$1" errors ||
    { echo "expected '$1', but it exited with $(cat code): $(cat errors)"; exit 1; }
}

# Sets $ledger_names to six names for the file `ledger`, which needn't exist yet.
name_the_ledger() {
  mkdir folder
  ln -s . here
  ln -s ledger link
  ln -s ../link folder/link
  ledger_names="ledger $PWD/ledger folder/../ledger here/ledger link folder/link"
}

# Shared by the scripts here. Each runs in an empty folder, with the built program in $PROGRAM.

fail() {
  echo "$*"
  echo "--- standard error:"
  cat err
  exit 1
}

# launch ARGUMENT... runs the program, and saves its exit code in a file, since a pipe would lose it.
# A run that hangs is killed.
launch() {
  code=0
  timeout -s KILL 50 "$PROGRAM" "$@" || code=$?
  echo $code > code
}

# exited CODE DESCRIPTION checks the latest run's exit code.
exited() { [ "$(cat code)" = "$1" ] || fail "$2: expected exit code $1, but got $(cat code)"; }

# run CODE ARGUMENT... runs the program, saves what it prints in out and err, and checks its exit code.
run() {
  expected_code=$1
  shift
  launch "$@" > out 2> err
  exited "$expected_code" "$*"
}

# run_into READER CODE ARGUMENT... is like run, but the output goes through the command READER.
run_into() {
  reader=$1 expected_code=$2
  shift 2
  launch "$@" 2> err | $reader > out
  exited "$expected_code" "$*"
}

prints() { [ "$(cat out)" = "$1" ] || fail "expected the output '$1', but got '$(cat out)'"; }
says() { grep -qF -- "$1" err || fail "expected '$1'"; }
never_says() { ! grep -qF -- "$1" err || fail "didn't expect '$1'"; }
says_nothing() { [ ! -s err ] || fail "expected nothing on standard error"; }

# verdict STAGE WORDS checks that stage's row of the table.
verdict() { grep -qE "^$1 .*  $2  +[-0-9,]+\$" err || fail "expected stage $1 to be '$2'"; }

# Prints a command that waits until a file exists.
until_file() { echo "until [ -e $1 ]; do sleep 0.02; done"; }

# A command that waits, without writing, until its output has lost its reader.
until_cut='python3 -c "import select; p = select.poll(); p.register(1, 0); p.poll()"'

# A command that waits until the runner has passed on a first message.
until_heard='until [ -s err ]; do sleep 0.02; done'

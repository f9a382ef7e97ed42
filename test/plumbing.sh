#!/bin/sh
# A pipeline carries the same data, and ends in the same cases, as it would in a shell.
set -e
. "$(dirname "$0")/helpers.sh"

run 0 'echo one'
prints one
says_nothing
run 7 'exit 7'

# Binary data, far more than the pipes hold, from the runner's input to its output.
head -c 5000000 /dev/urandom > data
run 0 cat gzip gunzip 'cat /dev/stdin' < data
cmp data out

# Input that the first stage doesn't read is left for the next command.
printf 'a\nb\n' | { run 0 'read line; echo $line' cat; cat >> out; }
prints "$(printf 'a\nb')"

# Descriptors, variables and bytes that aren't UTF-8 reach the stages.
export GREETING=hello
run 0 'echo $GREETING >&3' "echo $(printf '\377')" 3> third
[ "$(cat third)" = hello ]
prints "$(printf '\377')"

# The variables that are meant for the runner don't.
(export STET_GREETING=hello; run 0 'echo ${STET_GREETING-unset}')
prints unset

# Readers that leave early.
run 0 yes cat 'head -n 1'
prints y
says_nothing

# A writer loses its reader when the pipe is closed, and not only at the reader's exit.
run 0 'yes; touch cut; exit 141' "exec <&-; $(until_file cut)"

# So does one that's idle, and only watching its output.
run 0 "$until_cut" true

# A reader's input ends when the pipe is closed, and not only at the writer's exit.
run 0 "echo early; exec >&-; $(until_file ended)" 'cat; touch ended'
prints early

# A process that a stage leaves behind to read its input gets all of it.
run 0 'seq 30000' 'exec 3<&0; (sleep 0.3; wc -l <&3 > count; touch counted) &'
timeout 20 sh -c "$(until_file counted)"
[ "$(cat count)" = 30000 ]

# The exit code is the culprit's, wherever it is.
run 3 'echo a; exit 3' 'cat; exit 4'
run 4 yes 'read line; exit 4' 'cat; exit 5'
run 137 'kill -KILL $$' cat

#!/bin/sh
# Moves real files past the built program, $PROGRAM, in each way that an interface might.
set -eu

expect_text() {
  grep -qF -- "$1" board || { echo "expected '$1' in:"; cat board; exit 1; }
}

mkdir incoming working sent error elsewhere
"$PROGRAM" incoming working --done sent --error error --stem 'wrk_%.*' \
  --every 100ms --for 1m > boards &
watcher=$!
until [ -s boards ]; do kill -0 "$watcher"; sleep 0.05; done

for name in renamed copied linked detour lost bad; do echo MSH > "incoming/$name.hl7"; done
until grep -q '6 present' boards; do kill -0 "$watcher"; sleep 0.05; done

mv incoming/renamed.hl7 working/1 && mv working/1 sent/2
cp incoming/copied.hl7 working/wrk_copied.tmp && rm incoming/copied.hl7
cp working/wrk_copied.tmp sent/copied.sent && rm working/wrk_copied.tmp
ln incoming/linked.hl7 sent/3 && rm incoming/linked.hl7
mv incoming/detour.hl7 elsewhere/4 && mv elsewhere/4 sent/5
rm incoming/lost.hl7
for attempt in 1 2 3 4; do
  mv incoming/bad.hl7 working/bad.wrk
  mv working/bad.wrk "error/bad.err$attempt"
  mv "error/bad.err$attempt" incoming/bad.hl7
done

kill -TERM "$watcher"
wait "$watcher"
awk '/^== /{ board = "" } { board = board $0 "\n" } END { printf "%s", board }' boards > board
expect_text '6 entered = 4 finished + 1 present + 1 unaccounted for.'
expect_text 'RETRY LOOP: 1 file keeps being retried.'
expect_text '4 retries'
expect_text 'lost.hl7: age'

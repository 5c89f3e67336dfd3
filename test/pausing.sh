#!/bin/sh
# Has the workers of the built program, $PROGRAM, pause side by side while a stuck one floods it
# with announcements. It runs in an empty folder.
set -eu
workers=${WORKERS:-8}
episodes=${EPISODES:-14}

cat > worker <<'END'
#!/bin/sh
trap 'echo "$episode" >> asked' USR1
while echo ready && IFS= read -r episode; do
  if [ "$episode" = 0-stuck ]; then
    yes "$(printf 'progress upload 0 60 0-stuck\npause 1.5 0-stuck')" &
    while :; do sleep 0.05; done
  fi
  echo "pause 60 $episode"
  sleep 4
  echo "done $episode"
done
END
chmod +x worker
mkdir -p show/inbox show/done
(cd show/inbox && touch 0-stuck $(seq "$episodes"))

"$PROGRAM" --folder show --run ./worker $(seq -f '--worker w%g' "$workers") \
  --min-wait 3s --first-wait 3s --diagnostics-wait 200ms 2> log &
watchdog=$!
trap 'kill $watchdog; wait' EXIT

for _ in $(seq 600); do
  [ "$(ls show/done | wc -l)" -eq "$episodes" ] && [ -e show/incidents/000003.json ] && break
  sleep 0.2
done

# Every pause was waited out, and only the stuck workers were asked for diagnostics.
test "$(ls show/done | wc -l)" -eq "$episodes"
test "$(sort -u asked)" = 0-stuck

# The flood got each of them one pause, and one line in the log.
test -e show/set-aside/0-stuck
test "$(grep -l '"allowed_wait": *4.5,' show/incidents/*.json | wc -l)" -eq 2
test "$(grep -c 'pausing on' log)" -eq "$((episodes + 2))"

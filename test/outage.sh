#!/bin/sh
# Takes a backlog through an outage with the built program, $PROGRAM. It runs in an empty folder.
set -eu
workers=${WORKERS:-8}
episodes=${EPISODES:-24}

# In the outage, half of the workers hang and half crash. Each spoils its copy of the canary first.
cat > worker <<'END'
#!/bin/sh
trap '' USR1
while echo ready && IFS= read -r episode; do
  case $episode in
    ".canary-$1.wav") cmp -s original "$2/$episode" || touch stale; echo spoiled > "$2/$episode" ;;
    *) [ -e down ] || echo "$episode" >> encoded ;;
  esac
  if [ -e down ]; then
    case $1 in *[02468]) exit 1 ;; esac
    while :; do echo "progress encode 1 60 $episode"; sleep 0.2; done
  fi
  echo "done $episode"
done
END
chmod +x worker
head -c "${CANARY_BYTES:-1000000}" /dev/urandom > original
cp original tone.wav
mkdir -p show/inbox show/done show/incidents
(cd show/inbox && seq "$episodes" | xargs touch)
touch down

records() { grep -ls "\"$1\"" show/incidents/*.json | wc -l; }
has_begun() { [ "$(records outage_began)" -gt 0 ]; }
is_over() {
  [ "$(ls show/done | wc -l)" -eq "$episodes" ] && [ "$(records worker_resumed)" -eq "$workers" ]
}
wait_until() {
  for _ in $(seq 600); do "$1" && return; sleep 0.2; done
  return 1
}

options="--folder show --run ./worker $(seq -f '--worker w%g' "$workers") --retire-after 1"

# A pipe is refused, and not waited for.
mkfifo pipe
status=0
timeout 30 "$PROGRAM" $options --canary pipe 2> log || status=$?
test "$status" -eq 2
grep -q -e --canary log

"$PROGRAM" $options --canary tone.wav --min-wait 3s --first-wait 3s --diagnostics-wait 1s 2> log &
watchdog=$!
trap 'kill $watchdog; wait' EXIT

wait_until has_begun
rm down
wait_until is_over

# Each episode was encoded once, and nothing was held against it or a worker.
test "$(sort -n encoded)" = "$(seq "$episodes")"
test -z "$(ls -A show/set-aside)$(ls -A show/retired)"
test "$(records worker_blamed)" -eq 0
test "$(records worker_suspended) $(records outage_began) $(records outage_ended)" = "$workers 1 1"

# Every try had a fresh copy, and the file is as it was.
test ! -e stale
cmp original tone.wav

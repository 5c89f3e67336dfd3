#!/bin/sh
# Runs a backlog through many workers of the built program, $PROGRAM. It runs in an empty folder.
set -eu
episodes=${EPISODES:-500}

cat > worker <<'END'
#!/bin/sh
while echo ready && IFS= read -r episode; do
  echo "$episode" >> encoded
  for position in $(seq 0 10 3600); do echo "progress encode $position 3600 $episode"; done
  echo "done $episode"
done
END
chmod +x worker
mkdir -p show/inbox show/done
(cd show/inbox && seq "$episodes" | xargs touch)

"$PROGRAM" --folder show --run ./worker $(seq -f '--worker w%g' 64) 2> log &
watchdog=$!
trap 'kill $watchdog; wait' EXIT

for _ in $(seq 240); do
  [ "$(ls show/done | wc -l)" -lt "$episodes" ] || break
  sleep 0.5
done

# Each episode was encoded exactly once, and the load got nobody blamed.
test "$(ls show/done | wc -l)" -eq "$episodes"
test "$(sort -n encoded)" = "$(seq "$episodes")"
test -z "$(ls show/incidents)"
